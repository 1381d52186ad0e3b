// What's above the courtyard during a game: the announcement, the score and the clock.
import icons { Icon }
import ../commentary
import ../game { most_stars }
import ../round { Round }
import ../rule { Rule }
import ../session
import ../wording

pub view Banner(children: view()) {
  live playing = session.game
  live rule = @playing.round.rule()
  live example = wording.worked_example(@rule, commentary.example_room(@playing.round))

  <header>
    <Manager/>
    <div class="announcement" aria-live="polite">
      <h2>
        "Announcement {@playing.round_number()}"
        <span class="example">"for example, {@example}"</span>
      </h2>
      <Steps key={@playing.round_number()} announced={@rule}/>
      if @rule.sign is some(room) { <p class="sign">{wording.sign_on(room)}</p> }
    </div>
    <div class="tally">
      <div class="figures">
        <p><strong class="score" key={@playing.score()}>{@playing.score()}</strong>" housed"</p>
        if @playing.has_wishes() { <Tips count={@playing.tips()}/> }
      </div>
      <Stars count={@playing.stars}/>
    </div>
    <div class="buttons">children()</div>
    <Timeline current={@playing.round}/>
  </header>
}

view Steps(announced: Rule) {
  <ol class="steps" class.several={announced.steps.size > 1}>
    for i, step in announced.steps key i {
      <li>
        <b>
          if i == 0 { {wording.sentence(step)} } else { <i>"then "</i> {wording.clause(step)} }
        </b>
        <span class="formula">{wording.formula(step)}</span>
      </li>
    }
  </ol>
}

view Tips(count: Int) {
  <p class="tips">
    <strong key={count}>{count}</strong>{if count == 1 { " tip" } else { " tips" }}
  </p>
}

view Stars(count: Int) {
  <div class="stars" role="img" aria-label="{count} of {most_stars} stars">
    for star in 1..=most_stars {
      <span class.lost={star > count}><Icon name={icons.star}/></span>
    }
  </div>
}

// The green part of the track is the time when the doors are open.
view Timeline(current: Round) {
  live timetable = current.timetable()

  fn percent(clock: Int) -> F64 { (100.0 * F64(clock) / F64(@timetable.closing())).round_to(1) }

  <div class="timeline">
    <span role="timer">{commentary.countdown(current)}</span>
    <div class="track">
      <div class="moving" style.left="{percent(@timetable.preview)}%"></div>
      <div class="open" style.left="{percent(@timetable.opening())}%"></div>
      <div class="spent" style.width="{min(percent(current.clock), 100.0)}%"></div>
    </div>
  </div>
}

view Manager() {
  <svg class="manager" viewBox="0 0 80 80" role="img" aria-label="The manager">
    <circle cx="40" cy="40" r="39" fill="#3a1f3d"/>
    <path d="M 14 69 Q 20 56 40 56 Q 60 56 66 69 A 39 39 0 0 1 14 69" fill="#12152b"/>
    <path d="M 32 56 L 40 76 L 48 56 Z" fill="#fff8ea"/>
    <path d="M 32 58 L 48 66 V 58 L 32 66 Z" fill="#e5383b"/>
    <ellipse cx="40" cy="36" rx="17" ry="20" fill="#f0c29a"/>
    <path d="M 22 34 Q 20 12 40 13 Q 60 12 58 34 Q 54 22 41 20 Q 27 22 22 34" fill="#2a1810"/>
    <path d="M 33 33 v 1 M 47 33 v 1" stroke="#2a1810" stroke-width="3" stroke-linecap="round"/>
    <circle cx="47" cy="33.5" r="5" fill="none" stroke="#b8860b" stroke-width="1.5"/>
    <ellipse cx="40" cy="50" rx="3.5" ry="2.8" fill="#7a1f2b"/>

    // His moustache is an infinity sign.
    <path
      d="M 40 43 C 46 37 54 39 54 43 S 46 49 40 43 S 26 39 26 43 S 34 49 40 43"
      fill="none"
      stroke="#2a1810"
      stroke-width="2.8"
    />
    <circle cx="40" cy="40" r="39" fill="none" stroke="#e9c46a" stroke-width="2"/>
  </svg>
}
