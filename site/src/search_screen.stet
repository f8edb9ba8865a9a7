// What a search round adds to the desk and to the map.
import ./camera { Point }
import ./desk
import ./districts { District }
import ./doorstep { DoorMark, Doorstep }
import ./envelope { Envelope }
import ./fold_guide { FoldGuide }
import ./game
import ./round_parts { Result, Story }
import ./search { Letter, Search, Visit }
import ./signs { DistrictFrame, DoorNumber, Pinned, Signs }
import ./viewport

pub fn tap(search: Search, pixel: Point) {
  house = viewport.house_under(pixel) else return
  if not search.beat.has(house) { return }
  if not viewport.is_at_doors { return viewport.dive_toward(house) }
  if search.letter() is none { return }
  game.knock(house)
  viewport.reveal_neighbor(house)
  desk.scroll_to_top()
}

pub view Marks(search: Search) {
  <DistrictFrame is_night={game.is_night}/>
  <DoorMark house={search.visit?.house}>
    if not game.is_night {
      <Signs/>
    } else if viewport.is_at_doors {
      for house in search.tried {
        <Pinned district={districts.around(house, 0)}><DoorNumber house={house}/></Pinned>
      }
    }
  </DoorMark>
}

pub view Panel(search: Search) {
  if search.letter() is some(letter) {
    <InHand search={search} letter={letter}/>
  } else {
    <Result stars={search.stars()}>
      "You delivered {search.delivered} letters, and knocked at {mistakes(search)}."
    </Result>
  }
  <div aria-live="polite">
    if search.visit is some(visit) {
      <Doorstep house={visit.house} remark={remark(search, visit)}/>
    }
  </div>
  if search.letter() is none { return }
  <Story/>
  if game.is_night {
    <FoldGuide district={search.beat} title="Across tonight's whole map"/>
  } else {
    <FoldGuide district={viewport.district} title="In this district"/>
  }
}

view InHand(search: Search, letter: Letter) {
  known = known_district(search, letter)
  track = districts.around(letter.written(), max(known.level, viewport.closest_level))
  can_tell = not game.is_night or search.tried.any(house => viewport.district.has(house))
  has_asked = search.tried.has(letter.written())
  is_over_fence = has_asked and viewport.is_at_doors and viewport.district.has(letter.recipient())
  is_named = search.is_recipient_named()
  can_follow_hint = is_named and viewport.is_at_doors and viewport.is_in_view(letter.recipient())
  is_on_track = viewport.district == track or is_over_fence or can_follow_hint
  is_astray = can_tell and not is_on_track and not viewport.is_flying

  <Envelope
    letter={letter}
    beat={search.beat}
    known={search.beat.level - known.level}
    choosing={search.beat.level - viewport.district.level}
  />
  <div class="row">
    <span class="tally">
      "Letter {search.delivered + 1} of {search.letters.size} · {mistakes(search)}"
    </span>
    <button
      class="small end"
      class.primary={is_astray}
      on.click={
        if is_named {
          viewport.center_on(letter.recipient())
        } else {
          viewport.fly_to(track.square())
        }
      }
    >
      "Back on track"
    </button>
  </div>
}

fn mistakes(search: Search) -> Text { search.wrong_doors.with_noun("wrong door", "wrong doors") }

// The smallest district that the player knows has the number in it. By day the signs tell them,
// and at night only the residents do.
fn known_district(search: Search, letter: Letter) -> District {
  if game.is_night { return search.narrowed_to() }
  shared = viewport.district.widened_to(letter.written())
  if shared.level < search.beat.level { shared } else { search.beat }
}

fn remark(search: Search, visit: Visit) -> Text {
  match visit.answer {
    :thanks => "For me? Thank you!"
    :next_door => "That's for my neighbor."
    :wrong_door => {
      postcode = search.beat.postcode(visit.house).map(quarter => quarter.letter).join(" ")
      "Not for me, sorry. My postcode is {postcode}."
    }
  }
}
