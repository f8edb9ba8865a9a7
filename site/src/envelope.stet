// The letter in hand.
import icons { Icon }

import ./districts { District }
import ./residents { name_at, numbered }
import ./search { Letter }

// The first `known` letters of the postcode are lit, and the one at `choosing` is pointed out.
pub view Envelope(letter: Letter, beat: District, known: Int, choosing: Int) {
  <section class="envelope" aria-label="Your letter" key={letter.recipient()}>
    <span class="stamp"><Icon name={icons.bird}/></span>
    <p class="recipient">{name_at(letter.recipient())}</p>
    if letter is :smudged(_) {
      <p class="care-of"><span class="smudge"></span> " over the back fence from"</p>
    }
    <p class="address">{numbered(letter.written())}</p>
    <ol class="postcode" aria-label="Postcode">
      for depth, quarter in beat.postcode(letter.written()) key depth {
        <li
          class="quarter-{quarter.name}"
          class.known={depth < known}
          class.choosing={depth == choosing}
        >
          {quarter.letter}
        </li>
      }
    </ol>
  </section>
}
