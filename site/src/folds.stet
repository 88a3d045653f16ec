// When a section of the table folds and unfolds. No other file does either.
//
// - She folds or unfolds one by hand, and that shows at once.
// - A search unfolds every section that has a match, and clearing it folds them again.
// - Selecting an opening folds its room. Clearing it unfolds the room, even if she had folded it.
// - Going to a child's row unfolds their section.
//
// The grid keeps which groups are folded now, and this file keeps why. It imports choice.stet, so
// its tasks run after that file's, and the cursor has found its place before any rows move.
import extra/data_table { Group }
import extra/data_table/cells { Cell }
import ./choice
import ./outlook
import ./sheet

// `is_also_hers` says that she folded the room earlier, or has since folded or unfolded it by hand.
data OpeningFold { group: Group, is_also_hers: Bool }

var folded_after_search: List<Group> = []
var opening_fold: OpeningFold? = none

live search_text = sheet.table.shown_query.search
live group_names = sheet.cursor.groups.map(group => group.name)
live opening_room = outlook.opening?.room

// Whether the group's rows are hidden for any reason but its own opening.
pub fn is_folded_by_her(group: Group) -> Bool {
  is_only_for_opening =
    @opening_fold is some(fold) and fold.group.name == group.name and not fold.is_also_hers
  group.is_folded and not is_only_for_opening
}

pub fn toggle_by_click(group: Group) {
  count_as_hers(group)
  sheet.cursor.set_folded(group, not group.is_folded)
}

// For Enter or Space on a heading. The grid does the folding, since it knows which modifiers count.
pub fn toggle_by_key(group: Group, event: KeyEvent) {
  count_as_hers(group)
  _ = sheet.cursor.press(event)
}

fn count_as_hers(group: Group) {
  if edit @opening_fold is some(fold) and fold.group.name == group.name { fold.is_also_hers = true }
}

// Unfolds the group, and keeps it so when a search is cleared.
fn unfold(group: Group) {
  @folded_after_search.retain(it => it.name != group.name)
  sheet.cursor.set_folded(group, false)
}

// Folds the group now, or during a search, once that's cleared.
fn fold_unless_searching(group: Group) {
  is_searching = not @search_text.is_blank()
  @folded_after_search.retain(it => it.name != group.name)
  if is_searching { @folded_after_search.push(group) }
  sheet.cursor.set_folded(group, not is_searching)
}

// The grid only knows the groups that have a match, so each is unfolded as it appears.
task show_every_match {
  restart on @search_text, @group_names

  if @search_text.is_blank() {
    while @folded_after_search.pop() is some(group) { sheet.cursor.set_folded(group, true) }
  } else {
    for group in sheet.cursor.groups.filter(it => it.is_folded) { fold_unless_searching(group) }
  }
}

// The selected room folds, so that the children who fit appear just below the heading.
task make_way_for_the_waiting_list {
  restart on @opening_room

  if @opening_fold.take() is some(fold) { unfold(fold.group) }
  room = @opening_room else return
  if sheet.group_of(:room(room)) is some(at) {
    group = sheet.cursor.groups[at]
    is_also_hers = group.is_folded or @folded_after_search.any(it => it.name == group.name)
    @opening_fold = OpeningFold { group, is_also_hers }
    fold_unless_searching(group)
  }

  await next_draw()
  sheet.scroll_to(:waiting)
}

// Puts the cursor on a child's name, and undoes whatever was hiding their row.
pub action show_child(id: Int) {
  restart if running

  outlook.clear_opening()
  sheet.table.show(sheet.table.shown_query.unfiltered())
  await next_draw()

  position = sheet.table.records.find_where(row => row.id == id) else return
  if sheet.cursor.groups.first_where(it => it.positions.has(position)) is some(group) {
    unfold(group)
  }

  choice.move_cursor(Cell { line: sheet.cursor.lines.find(:row(position)) else return, column: 0 })
  Window.focus(sheet.cursor.id)
}
