// The state of the interface, and what the foreman can do to it. There are no ports here.
import ./job { Job, Pass }
import ./notices
import ./order { Edit, Order, Place }
import ./search { Suggestion }
import ./words

// Work for the caller of the view, which has the files.
pub type Request = save_order | write_sheet

pub type Notice = info(Text) | warning(Text)

pub type Page = order | cones | sheet

pub fn Page.next(self) -> Page { Page.all[(Int(self) + 1) % Page.all.size] }

pub data App {
  order: Order,
  saved_text: Text,                 // What the job file held when it was opened or last saved.
  saved_passes: List<Pass>?,        // It's none from a save that fails until one that works.
  texts_in_doubt: List<Text> = [],  // What the saves that have failed since may have left there.
  selected: Size = 0,               // A pass, or the row below the last, which is the drive home.
  selected_street: Size = 0,
  page: Page = :order,
  is_map_large: Bool = false,
  edits: List<Edit> = [],
  notice: Notice? = none,
  is_confirming_quit: Bool = false,
  is_searching: Bool = false,  // From when a suggestion is asked for until it's made.
}

pub fn App.new(take running_order: Order, take saved_text: Text) -> App {
  App { saved_text, saved_passes: running_order.job.passes, order: running_order }
}

pub fn App.is_saved(self) -> Bool { @saved_passes == @order.job.passes }

pub fn App.mark_unsaved(edit self) { @saved_passes = none }

pub fn App.mark_saved(edit self, take text: Text) {
  @saved_text = text
  @saved_passes = @order.job.passes
  @texts_in_doubt.clear()
}

// A save can fail after the new file has taken the old one's place, so the file may hold either.
pub fn App.mark_in_doubt(edit self, take text: Text) {
  if text != @saved_text { @texts_in_doubt.push_unique(text) }
}

// Whether the job file could hold this with nobody else having changed it.
pub fn App.is_own_text(self, contents: [u8]) -> Bool {
  contents == @saved_text or @texts_in_doubt.any(text => contents == text)
}

pub fn App.pass_count(self) -> Size { @order.job.passes.size }

// Since `before`, just this edit has been made, and it's the next to undo. Or else it was refused
// with a warning, and the order and the selection are as they were.
spec fn App.has_tried(self, before: App, change: Edit, row: Int) -> Bool {
  if @notice is some(:warning(_)) {
    identical(self, App { ..before, notice: @notice })
  } else {
    change.leads(before.order.job.passes, @order.job.passes)
      and @edits == before.edits + [change]
      and @selected == row
  }
}

// Makes an edit and says what it did to the night, or else says why it's refused.
fn App.try_edit(edit self, change: Edit, done: Str) -> Bool {
  old_end = @order.plan.end
  @order.apply(change) catch refusal {
    @notice = :warning(notices.refused(@order.job.network, refusal))
    return false
  }

  @notice = :info(notices.edited(done, @order.plan.end - old_end))
  true
}

fn App.edit_and_select(edit self, change: Edit, done: Str, row: Size) {
  if @try_edit(change, done) {
    @edits.push(change)
    @selected = row
  }
}

pub fn App.move_earlier(edit self) {
  spec row = old @selected
  claim if 0 < row < (old self).pass_count() {
    @has_tried(old self, :swap_with_next(row - 1), row - 1)
  } else {
    identical(self, old self)
  }

  if 0 < @selected < @pass_count() {
    @edit_and_select(:swap_with_next(@selected - 1), "Moved", @selected - 1)
  }
}

pub fn App.move_later(edit self) {
  spec row = old @selected
  claim if row + 1 < (old self).pass_count() {
    @has_tried(old self, :swap_with_next(row), row + 1)
  } else {
    identical(self, old self)
  }

  if @selected + 1 < @pass_count() {
    @edit_and_select(:swap_with_next(@selected), "Moved", @selected + 1)
  }
}

pub fn App.reverse_selected(edit self) {
  spec row = old @selected
  claim if row < (old self).pass_count() {
    @has_tried(old self, :reverse_pass(row), row)
  } else {
    identical(self, old self)
  }

  if @selected < @pass_count() {
    @edit_and_select(:reverse_pass(@selected), "Reversed", @selected)
  }
}

// The selection stays on the same pass, or on the drive home.
fn App.follow_pass(edit self, places: [Place]) {
  if @selected < places.size { @selected = order.position_in(places, @selected) }
}

// Since `before`, the passes have just been rearranged, which is the next edit to undo,
// and the same pass is selected. Or else the order and the selection are as they were.
spec fn App.has_at_most_rearranged(self, before: App) -> Bool {
  if @edits == before.edits {
    return identical(@order, before.order) and @selected == before.selected
  }

  @edits.last() is some(change)
    and change is :rearrange(places)
    and @edits == before.edits + [change]
    and change.leads(before.order.job.passes, @order.job.passes)
    and identical(@order.job, Job { ..before.order.job, passes: @order.job.passes })
    and if before.selected < places.size {
      places.get(@selected)?.from == before.selected
    } else {
      @selected == before.selected
    }
}

// Takes a suggested order if the planner finds that it's better, whatever the search made of it.
fn App.consider(edit self, suggestion: Suggestion) {
  claim @has_at_most_rearranged(old self)
  claim @edits == old @edits or @order.score().beats((old @order).score())

  Suggestion { places, is_cut_short } = suggestion
  @notice = :info(notices.found_nothing(@order, is_cut_short))

  // A huge job is slow to plan, so it isn't planned again just to find that it's the same.
  if every at, place in places { place == Place { from: at } } { return }

  change = Edit.rearrange(copy places)
  var suggested = copy @order
  suggested.apply(change) catch refusal {
    panic("the suggestion is refused: {words.refusal(@order.job.network, refusal)}")
  }

  if suggested.score() >= @order.score() { return }

  @notice = :info(notices.reordered(@order, suggested, is_cut_short))
  @order = suggested
  @edits.push(change)
  @follow_pass(places)
}

pub fn App.suggest(edit self) {
  claim @has_at_most_rearranged(old self)
  claim @edits == old @edits or @order.score().beats((old @order).score())

  @consider(search.suggest(@order))
  @is_searching = false
}

pub fn App.can_undo_suggestion(self) -> Bool { @edits.last() is some(:rearrange(_)) }

pub fn App.undo(edit self) {
  claim if (old @edits).last() is some(last) and @notice is not some(:warning(_)) {
    last.opposite().leads(old @order.job.passes, @order.job.passes)
      and @edits + [last] == old @edits
  } else {
    identical(self, App { ..old self, notice: @notice })
  }

  change = @edits.last()?.opposite() else {
    @notice = :info("There's nothing to undo.")
    return
  }

  if not @try_edit(change, "Undone") { return }
  _ = @edits.pop()
  match change {
    :swap_with_next(at) if @selected == at => @selected = at + 1
    :swap_with_next(at) | :reverse_pass(at) => @selected = at
    :rearrange(places) => @follow_pass(places)
  }
}
