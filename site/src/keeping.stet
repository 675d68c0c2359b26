// Keeping the try that's being played, and sharing it with other tabs. Tabs hear of one another
// only by what's on the shelf, and `settle` says which of them wins.
import page
import router
import storage
import ./game
import ./opening
import ./shelf { KeptTry, Receipt }

live id = game.present.receipt.id
live is_safely_kept = game.present.receipt.last_seen?.logbook == game.trip.logbook()
live needs_saving = not @is_safely_kept and (@id is not none or game.is_under_way)

task ask_before_leaving {
  run while game.is_under_way and not @is_safely_kept

  await router.ask_before_leaving(game.abandon_question)
}

// Saves the try after a move. It looks at the shelf each time, since a tab that was frozen may not
// have heard of another's.
pub fn keep() {
  if not @needs_saving { return }
  if shelf.find(game.try_name) is some(kept) { settle(kept, :this_tab) } else { save() }
}

// What isn't the player's move mustn't bring back a try that another tab has abandoned.
pub fn keep_unless_forgotten() {
  if shelf.find(game.try_name) is not none { keep() }
}

live other_tabs = storage.watch(shelf.key_prefix, on.outside_change: hear_other_tabs())

// A tab that's frozen in the background hears nothing.
task catch_up_when_shown {
  loop {
    await Window.wait_for(["visibilitychange", "pageshow"])
    if Window.is_visible() { hear_other_tabs() }
  }
}

pub fn hear_other_tabs() {
  found = shelf.find(game.try_name)
  if found == game.present.receipt.last_seen { return }
  game.set_receipt(Receipt { id: @id, last_seen: found })
  if found is some(kept) { settle(kept, :other_tab) }
}

type Mover = this_tab | other_tab

// Which tab wins, when this one's try isn't what's kept:
// - A tab that's behind the other, as when only the other has sent the plan, loses.
// - If they've sent different plans, or what's kept is a second try on the seed, what's kept wins.
// - Otherwise the tab that moved last wins.
fn settle(kept: KeptTry, last_to_move: Mover) {
  ours = game.trip.logbook()
  if last_to_move == :other_tab and kept.logbook.follows(ours) {
    _ = take_up_kept_try()
  } else if @needs_saving {
    is_second_try = @id is not none and @id != kept.id
    has_lost = is_second_try or not ours.follows(kept.logbook)

    // A try that can't be read isn't worth losing to.
    if not (has_lost and take_up_kept_try()) { save() }
  }
}

// Shows the kept try in place of this tab's. Returns false if it can't be read.
fn take_up_kept_try() -> Bool {
  game.carry_on_from(opening.resumed(game.try_name) else return false)
  true
}

// If this fails the game plays on, and the next move tries again.
fn save() {
  kept = shelf.keep(game.try_name, @id else page.uuid(), game.trip) else return
  game.set_receipt(kept.receipt())
}
