import test_tabs { css, open_tab }

with test_tabs

test "a life that's half woven is still there after a reload" {
  tab = open_tab("/")
  tab.click("Weave her life")
  tab.reload()
  tab.click("Follow the goats")
  tab.click("Ask for the cracked lute")
  expect tab.address() == "/?life=bc"
  tab.reload()
  expect tab.texts(css(".rows .title")) == ["Follow the goats", "Ask for the cracked lute"]
}

test "a link opens the same carpet, with its holes and mends" {
  tab = open_tab("/?life=aaaaaaaaaaaa")
  tab.click(css("#row-0"))
  tab.click("Follow the goats")
  tab.click("Join the salt caravan")
  tab.click("Go after the lost sheep")
  expect tab.address() == "/?life=aaaaaaaaaaaa&then=bababa-aaaaa"
  friend = open_tab(tab.address(), browser: "friend")
  expect friend.texts(css(".rows button")) == tab.texts(css(".rows button"))
  friend.click("Put the first choice back")
  expect friend.address() == "/?life=aaaaaaaaaaaa"
}

test "Back returns to the welcome, and Forward to the carpet" {
  tab = open_tab("/")
  tab.click(css("#row-11"))
  tab.back()
  expect tab.is_visible("Weave her life") and tab.count(css(".current")) == 0
  tab.forward()
  expect tab.is_visible("The carpet is finished")
}

test "a link that can't be woven says so, and the page still works" {
  tab = open_tab(
    each("/?life=baa", "/?then=aaa", "/?life=aa&then=ca", "/?life=aaaaaaaaaaaa&then=b")
  )
  expect tab.count(css(".alert")) == 1
  tab.click("Weave her life")
  expect tab.texts(css("#heading")) == ["Row 1 of 12 · Age 7"]
}

test "Back brings back the mends that putting the first choice back undid" {
  mended = "/?life=aaaaaaaaaaaa&then=bababa-aaaaa"
  tab = open_tab("/")
  tab.visit(mended)
  tab.click("Put the first choice back")
  tab.back()
  expect tab.address() == mended
  expect tab.count(css(".note.mended")) == 2
}
