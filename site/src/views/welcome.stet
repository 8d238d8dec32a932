import ../session

pub view Welcome() {
  can_resume = session.left_behind is not none

  <section class="welcome">
    <h1 id="heading" tabindex="-1">"Unpick One Row"</h1>
    if session.is_link_broken {
      <p class="alert warning" role="alert">
        "That link doesn’t spell a carpet that she could weave, so here is another."
      </p>
    }
    <blockquote class="verse">
      <p>"Sit, and I’ll sing you eighty years in wool."</p>
      <p>"Then find the thread it all hangs by, and pull."</p>
    </blockquote>
    <p>
      "Old Maral is weaving her life, from the bottom up. You make her twelve decisions, and each "
      "becomes a band, tied to the people, skills and possessions that it needed."
    </p>
    <p>
      "When it’s finished, unpick one early row and choose again. Some of her life may fall into "
      "holes. See how much of it would have happened anyway."
    </p>
    <div class="row">
      if can_resume {
        <button class="primary" on.click={session.resume()}>"Go on with her life"</button>
      }
      <button class.primary={not can_resume} on.click={session.begin()}>"Weave her life"</button>
      <button on.click={session.open_sample()}>"Unpick this carpet"</button>
    </div>
  </section>
}
