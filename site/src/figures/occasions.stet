// The figure in the middle of each row, which is the same whatever she chooses there.
import ../choices { Occasion }

pub table drawing(occasion: Occasion) -> Str {
  :summer      => """
    .....y.....
    .y...y...y.
    ..y.....y..
    ....yyy....
    ...yyryy...
    yy.yrrry.yy
    ...yyryy...
    ....yyy....
    ..y.....y..
    .y...y...y.
    .....y.....
    """
  :fair        => """
    .....r.....
    .....w.....
    ....rwr....
    ...rrwrr...
    ..rrwwwrr..
    .rrwwwwwrr.
    rrrwwwwwrrr
    .y.y.y.y.y.
    .ww.www.ww.
    .ww.w.w.ww.
    .ww.w.w.ww.
    """
  :trade       => """
    ...w...w...
    ..w..w..w..
    ...w...w...
    ...........
    ...yyyyy...
    ..ywywywy..
    .yyyyyyyyy.
    ...........
    bbbbbbbbbbb
    .bwbwbwbwb.
    ..bbbbbbb..
    """
  :matchmaker  => """
    ..r..r..r..
    ...r...r...
    ....rrr....
    ..rrrrrrr..
    .rrrrrrrrr.
    .rrwrwrwrr.
    .rrrwrwrrr.
    .rrwrwrwrr.
    .rrrrrrrrr.
    ..rrrrrrr..
    ...rrrrr...
    """
  :winter      => """
    ...w.w.w...
    .w..www..w.
    ..w..w..w..
    w..w.w.w..w
    .w..bbb..w.
    wwwwbwbwwww
    .w..bbb..w.
    w..w.w.w..w
    ..w..w..w..
    .w..www..w.
    ...w.w.w...
    """
  :crossroads  => """
    .....y.....
    ....yyy....
    ...y.y.y...
    .....w.....
    ..r..w..r..
    .rrwwwwwrr.
    ..r..w..r..
    .....w.....
    ...b.b.b...
    ....bbb....
    .....b.....
    """
  :merchant    => """
    .....nr....
    .....n.....
    ....wnw....
    ...wwnww...
    ..wwwnwww..
    .wwwwnwwww.
    .....n.....
    yyyyyyyyyyy
    .yryryryry.
    ..yyyyyyy..
    bb.bb.bb.bb
    """
  :flood       => """
    ...........
    .bb...bb...
    b..b.b..b.b
    ....b....b.
    .ww...ww...
    w..w.w..w.w
    ....w....w.
    .bb...bb...
    b..b.b..b.b
    ....b....b.
    bbbbbbbbbbb
    """
  :soldiers    => """
    w.........w
    .w.......w.
    ..w.....w..
    ...w...w...
    ....w.w....
    .....w.....
    ....w.w....
    .y.w...w.y.
    ..y.....y..
    .r.y...y.r.
    r.........r
    """
  :factory     => """
    ....www....
    .w..www..w.
    ..wwwwwww..
    ..ww...ww..
    www.....www
    www..r..www
    www.....www
    ..ww...ww..
    ..wwwwwww..
    .w..www..w.
    ....www....
    """
  :dimming     => """
    ...........
    ..b..b..b..
    ...........
    ...wwwww...
    .wwbbbbbww.
    ww.bbkbb.ww
    .wwbbbbbww.
    ...wwwww...
    ...........
    ..b..b..b..
    ...........
    """
  :last_carpet => """
    ..y..y..y..
    ...y.y.y...
    y...yyy...y
    .y..www..y.
    ..ywwrwwy..
    yyywrrrwyyy
    ..ywwrwwy..
    .y..www..y.
    y...yyy...y
    ...y.y.y...
    ..y..y..y..
    """
}
