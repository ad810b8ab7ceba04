// The state of the interface, and what the user can do to it.
import ./history { History }
import ./message { Message }
import ./outline { Id, Link, Outline, all_contents_survive, root, title_of }
import ./page { Edit, Held, Motion, Page, Spot }
import ./rows { Route }
import ./search { Search }
import ./shared_list

pub type Action =
  | go(Motion)
  | page_up
  | page_down
  | next_place
  | find
  | in_list(ListAction)
  | change(Edit)
  | type_new(Spot)
  | type_title
  | hold
  | cut
  | undo
  | redo
  | export
  | show_help
  | quit

pub type ListAction = up | down | page_up | page_down | switch | jump | hold | tick | close

// A title that's being typed for the draft's selected row. A new item is only in the draft until
// it has a title, so giving up leaves no trace.
pub type Typing { pub readonly draft: Page, pub text: Text, is_new: Bool }

pub type App {
  // Only this module changes it, so the view can't get around the claims below.
  pub readonly history: History,
  pub typing: Typing? = none,
  // The list that's open in place of the rows.
  pub readonly search: Search? = none,
  // Shown until the next key.
  pub message: Message = [],
  // Shown until a save succeeds.
  pub save_problem: Text? = none,
  // The first row on the screen, or the first line of a list, and how many there's room for.
  pub top: Route = [],
  pub top_line: Size = 0,
  pub height: Size = 0,
  pub is_showing_help: Bool = false,
  // This is for main, which has the files.
  pub wants_export: Bool = false,
  pub has_quit: Bool = false,
}
  // A list is never out of date.
  claim if @search is some(search) { search.is_about(@history.page) }

pub fn App.new(take outline: Outline) -> App {
  claim identical(result.history.page.outline, old outline) and result.history.past.is_empty()

  App { history: History.new(Page.new(outline)) }
}

pub fn App.shown_page(self) -> read Page {
  if @typing is some(typing) { typing.draft } else { @history.page }
}

// What an action has to do to the history, and to the title that's being typed.
spec fn App.is_after(self, before: App, action: Action) -> Bool {
  page = before.history.page
  match action {
    // **An edit is one undo step,** and one that's refused changes nothing. While a title is being
    // typed, only its draft is edited.
    :change(change) => if before.typing is some(was) {
      identical(@history, before.history)
        and @typing is some(now)
        and (now.text, now.is_new) == (was.text, was.is_new)
        and if was.draft.allows(change) {
          was.draft.becomes(now.draft, change)
        } else {
          identical(now.draft, was.draft)
        }
    } else if page.allows(change) {
      page.becomes(@history.page, change)
        and @history.is_one_step_after(before.history)
        and @typing is none
    } else {
      identical(@history, before.history) and @typing is none
    }
    :type_new(spot) => identical(@history, before.history)
      and @typing is some(now)
      and page.becomes(now.draft, :add(spot, ""))
    :type_title => identical(@history, before.history)
      and (not page.has_selection() or (@typing is some(now) and identical(now.draft, page)))
    :undo => @history.is_undo_of(before.history) and identical(@typing, before.typing)
    :redo => @history.is_redo_of(before.history) and identical(@typing, before.typing)
    :cut => @history.is_no_step_after(before.history)
      and identical(@history.page.outline, page.outline)
      and identical(@typing, before.typing)
    :next_place => @history.is_no_step_after(before.history)
      and (identical(@history.page, page) or @history.page.is_jump_from(page))
      and @history.page.selected_link().item == page.selected_link().item
      and identical(@typing, before.typing)
    :find => identical(@history, before.history) and identical(@typing, before.typing)
    :in_list(list_action) =>
      @is_after_in_list(before, list_action) and identical(@typing, before.typing)
    :go(_) | :page_up | :page_down | :hold | :export | :show_help | :quit =>
      @history.is_no_step_after(before.history) and identical(@typing, before.typing)
  }
}

spec fn App.is_after_in_list(self, before: App, action: ListAction) -> Bool {
  search = before.search else return identical(@history, before.history)
  id = search.lines.value.get(search.chosen) else return identical(@history, before.history)
  match action {
    // **A jump lands on the item that was chosen.**
    :jump => @history.page.selected_link().item == id
      and @history.page.is_jump_from(before.history.page)
      and @history.is_no_step_after(before.history)
      and @search is none
    :hold => @history.page.held == Held.loose(Link { item: id })
      and identical(@history.page.outline, before.history.page.outline)
      and (@history.page.cursor, @history.page.zoom)
        == (before.history.page.cursor, before.history.page.zoom)
      and @history.is_no_step_after(before.history)
      and @search is none
    :tick => before.history.page.becomes(@history.page, :toggle_item(id))
      and @history.is_one_step_after(before.history)
      and @search is not none
    :up | :down | :page_up | :page_down | :switch | :close => identical(@history, before.history)
  }
}

pub fn App.act(edit self, action: Action) {
  claim never panics
  claim @is_after(old self, action)

  @message.clear()
  @try_action(action) catch refusal { @message = message.refused(refusal) }
}

fn App.try_action(edit self, action: Action) {
  // Any other action might leave a list out of date, so only its own can keep it open.
  open_list = @search.take()
  match action {
    :go(motion) => @history.go(motion)
    :page_up => for _ in 0..@height { @history.go(:up) }
    :page_down => for _ in 0..@height { @history.go(:down) }
    :next_place => @history.jump_to_next_place()
    :find => @search = Search.new(@history.page, :everything, "")
    :in_list(list_action) => if open_list is some(search) {
      @search = @act_in_list(search, list_action)
    }
    :change(change) => if edit @typing is some(typing) {
      typing.draft = typing.draft.edited(change)
    } else {
      edited = @history.page.edited(change)
      @message = message.edited(change, @history.page)
      @history.record(edited)
    }
    :type_new(spot) => @typing = Typing {
      draft: @history.page.edited(:add(spot, "")),
      text: "",
      is_new: true,
    }
    :type_title => {
      id = @history.page.selected() else fail page.Refusal.nothing_selected
      @typing = Typing {
        draft: @history.page,
        text: @history.page.outline.items.at(id).title,
        is_new: false,
      }
    }
    :hold => {
      @history.hold_selected()
      @message = message.picked_up()
    }
    :cut => {
      @history.toggle_cut()
      @message = message.cut_toggled(@history.page)
    }
    :undo => @message = message.undone(@history.undo())
    :redo => @message = message.redone(@history.redo())
    :export => @wants_export = true
    :show_help => @is_showing_help = true
    :quit => @has_quit = true
  }
}

// Returns the list, unless the action closes it.
fn App.act_in_list(edit self, take search: Search, action: ListAction) -> Search? {
  proved require @search is none and search.is_about(@history.page)

  claim never panics

  match action {
    :up => search.choose(search.chosen - 1)
    :down => search.choose(search.chosen + 1)
    :page_up => search.choose(search.chosen - @height)
    :page_down => search.choose(search.chosen + @height)
    :switch => search = search.changed(search.scope.other(), search.words)
    :jump => if search.chosen_item() is some(id) {
      @history.jump(search.row_of(id))
      return none
    }
    :hold => if search.chosen_item() is some(id) {
      @history.hold(id)
      @message = message.picked_up()
      return none
    }
    :tick => if search.chosen_item() is some(id) {
      @history.record(@history.page.edited(:toggle_item(id)))

      // Only the chosen item can leave the list, and then the next one takes its line.
      line = search.chosen
      search = Search.new(@history.page, search.scope, search.words)
      search.choose(line)
    }
    :close => return none
  }

  search
}

pub fn App.set_words(edit self, words: Str) {
  claim identical(@history, old @history)

  if @search is some(search) and search.words != words {
    @search = search.changed(search.scope, words)
  }
}

// Keeps the title unless it's blank. After a new item it begins the next, so that a list can be
// typed in one go.
pub fn App.finish_typing(edit self) {
  // The draft and its title are one undo step, unless they change nothing.
  claim if old @typing is some(typing) and title_of(typing.text) is some(title) {
    if typing.draft.renamed_items(title) == (old @history).page.outline.items.all() {
      identical(@history, old @history)
    } else {
      typing.draft.becomes(@history.page, :rename(title))
        and @history.is_one_step_after(old @history)
    }
  } else {
    identical(@history, old @history) and @typing is none
  }

  // The next draft starts from what was just kept, so it can't bring back an older outline.
  claim if @typing is some(next) { @history.page.becomes(next.draft, :add(:below, "")) }

  @message.clear()
  @search = none
  typing = @typing.take() else return
  title = title_of(typing.text) else return
  edited = typing.draft.edited(:rename(title)) catch _ { panic("a draft has a selected row") }
  proof if edited.outline.items.all() == @history.page.outline.items.all() {
    shared_list.same_items_are_equal(edited.outline.items, @history.page.outline.items)
  }

  if edited.outline.items != @history.page.outline.items { @history.record(edited) }
  if typing.is_new { @act(:type_new(:below)) }
}

pub fn App.cancel_typing(edit self) {
  claim identical(@history, old @history) and @typing is none

  @message.clear()
  @typing = none
}

// **The actions for undo and redo take back an edit and make it again, exactly.** history.stet
// proves that a step can be undone. This adds redo, and that the actions really do record and undo
// one step. It's only here to be proved.
pub fn undo_and_redo_actions_are_exact(
  take app: App,
  change: Edit,
  motions: [Motion],
) -> ProofOnly<Bool> {
  proved require app.typing is none and app.history.page.allows(change)

  claim result

  before = copy app.history
  app.act(:change(change))
  edited = copy app.history
  for motion in motions { app.act(:go(motion)) }
  app.act(:undo)
  undone = copy app.history
  app.act(:redo)
  proof_only(
    identical(undone.page, before.page)
      and identical(undone.past, before.past)
      and identical(app.history, edited)
  )
}

// **Only removing, merging, undo and redo can take an item out of the outline.**
pub proof fn only_removing_or_merging_takes_an_item_out(
  before: App,
  action: Action,
  after: App,
  id: Id,
) {
  require after.is_after(before, action)
  require action is not :change(:remove | :merge) | :undo | :redo
  require before.history.page.outline.contains(root, id)

  claim after.history.page.outline.contains(root, id)

  (was, now) = (before.history.page, after.history.page)
  if action is :change(change) and before.typing is none and was.allows(change) {
    if not now.outline.contains(root, id) { page.edits_lose_nothing(was, change, now, id) }
  } else {
    all_contents_survive(was.outline, now.outline, root, id)
  }
}
