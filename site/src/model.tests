// A plain model of the Sort screen. It shares only the gym's data with the page, and none of its
// rules, so that one slip can't change both.
import random
import test_tabs { BrowserTab, css, open_tab, wait }
import ./collection { Color, Hold, HoldSet }
import ./features { Feature, Question }
import ./gyms { bucket, chip, named, small_gym, with_holds }
import ./helpers {
  click_each, headline, in_hand, open_pile, open_stock, pieces, toggle_color_first, total,
}
import ./invented { Piece, invented_gym }
import ./save { Save }
import ./stock { Stock }

type Remark =
  | felt(Feature)
  | cant_tell(Question)
  | saw(Color)
  | cant_tell_color
  | refused(Hold)
  | whole_gym
  | looks_like(Hold)

fn Remark.caption(self) -> Text {
  match self {
    :felt(feature) => feature.phrase
    :cant_tell(question) => "{question.topic.lower_ascii()}: can't tell"
    :saw(color) => color.label.lower_ascii()
    :cant_tell_color => "color: can't tell"
    :refused(hold) => "not {hold.name}"
    :whole_gym => "whole gym"
    :looks_like(hold) => "looks like {hold.name}"
  }
}

type Model {
  gym: List<Hold>,
  sets: List<HoldSet>,
  pile: List<Hold>,
  crated: List<Hold> = [],
  strays: Set<Hold> = Set(),
  remarks: List<Remark> = [],
  is_practice: Bool = false,
  held: Hold? = none,
  // "Ask color first", as this tab has it and as the browser has saved it.
  is_ticked: Bool = false,
  is_saved_ticked: Bool = false,
}

fn Model.searched(self) -> List<Hold> {
  @gym.filter(hold => @pile.has(hold) or @remarks.has(:whole_gym))
}

fn Model.fitting(self, take holds: List<Hold>) -> List<Hold> {
  for remark in @remarks {
    if remark is :felt(feature) {
      holds.retain(hold => hold.answer(feature.question) == feature)
    }

    if remark is :saw(color) { holds.retain(hold => hold.set.color == color) }
    if remark is :refused(refused) { holds.retain(hold => not are_twins(hold, refused)) }
  }

  holds
}

fn Model.candidates(self) -> List<Hold> { @fitting(@searched()) }

fn Model.colors(self) -> List<Color> {
  Set.of(@sets.map(set => set.color)).keys().sorted_by(color => Int(color))
}

fn Model.asks_color(self) -> Bool {
  @is_ticked
    and @verdict() is none
    and not @remarks.any(remark => remark is :saw(_) | :cant_tell_color)
    and Set.of(@candidates().map(hold => hold.set.color)).size > 1
}

fn Model.verdict(self) -> Hold? {
  if @remarks.last() is some(:looks_like(hold)) {
    is_behind_a_twin = @gym.any(twin => are_twins(twin, hold) and @place(twin) < @place(hold))
    return if is_behind_a_twin { @twin_named(hold) } else { hold }
  }

  field = @candidates()
  first = try field.first()
  if field.all(hold => are_twins(hold, first)) { @twin_named(first) } else { none }
}

// Missing comes before not off the wall, and that before crated.
fn Model.place(self, hold: Hold) -> Int {
  if @pile.has(hold) { 1 } else if @crated.has(hold) { 3 } else { 2 }
}

fn are_twins(a: Hold, b: Hold) -> Bool {
  a.set.name == b.set.name
    and Question.all.all(question => a.answer(question) == b.answer(question))
}

fn Model.twin_named(self, hold: Hold) -> Hold {
  twins = @gym.filter(other => are_twins(hold, other))
  (twins.filter(twin => @pile.has(twin)) + twins.filter(twin => not @crated.has(twin)) + twins)[0]
}

fn titles(holds: [Hold]) -> List<Text> { holds.map(hold => hold.name) }

fn held_in(tab: BrowserTab) -> Hold? { in_hand(tab).map(piece => piece.hold()) }

fn question_shown(tab: BrowserTab) -> Question? {
  shown = headline(tab)
  Question.all.first_where(question => question.wording == shown)
}

fn Model.expect_screen(self, tab: BrowserTab) {
  (found, missing) = (@crated.size, @pile.size)
  expect total(tab) == "{found} found + {missing} missing = {found + missing} off the wall"
  expect tab.texts(css(".crated .piece-name")) == titles(@crated.reversed())
  expect tab.is_visible("Practice") == @is_practice and held_in(tab) == @held
  expect match @held {
    some(hold) => @is_practice and @pile.has(hold)
    none => not @is_practice or @pile.is_empty()
  }

  if @verdict() is some(hold) {
    expect headline(tab) == "It's {hold.name}."
    expect tab.texts(css(".address dd")) == [hold.set.name, "{hold.set.crate}"]
    expect tab.count(css(".notice")) == Int(not @pile.has(hold))
  } else if @searched().is_empty() {
    expect headline(tab) == if found == 0 { "There's no pile yet." } else { "Every hold is home." }
    return
  } else if @candidates().is_empty() {
    @expect_near_matches(tab)
  } else {
    @expect_question(tab)
  }

  expect tab.texts(css(".reply")) == @remarks.map(remark => remark.caption())
}

fn Model.expect_near_matches(self, tab: BrowserTab) {
  place = if @remarks.has(:whole_gym) { "gym" } else { "pile" }
  expect headline(tab) == "Nothing in the {place} fits."
  offered = tab.texts(css(".near-match .piece-name"))
  allowed = titles(
    @searched().filter(
      hold => @twin_named(hold) == hold
        and not @remarks.any(remark => remark is :refused(other) and are_twins(hold, other))
    )
  )
  expect offered.size == min(3, allowed.size)
  expect allowed.count(title => offered.has(title)) == offered.size
  expect tab.is_visible("Search the whole gym") == not @fitting(@gym).is_empty()
}

// Any question will do that narrows the field and hasn't been passed over.
fn Model.expect_question(self, tab: BrowserTab) {
  field = @candidates()
  expect tab.texts(css(".candidate .piece-name")) == titles(field)
  useful = Question.all.filter(
    question => not @remarks.has(:cant_tell(question))
      and field.any(hold => hold.answer(question) != field[0].answer(question))
  )
  if @asks_color() {
    expect headline(tab) == "What color is it?"
    expect tab.texts(css(".answer .swatch")) == @colors().map(color => Text(color.label))
    counts = @colors().map(color => field.count(hold => hold.set.color == color))
    expect tab.texts(css(".leaves")) == (counts + [field.size]).map(count => "{count} left")
  } else if question_shown(tab) is some(question) {
    expect useful.has(question)
    counts = question.answers().map(answer => field.count(hold => hold.answer(question) == answer))
    expect tab.texts(css(".leaves")) == (counts + [field.size]).map(count => "{count} left")
  } else {
    expect useful.is_empty() and headline(tab) == "It's one of these {field.size}."
    feel_alike = field.any(
      a => field.any(b => a.set != b.set and Question.all.all(it => a.answer(it) == b.answer(it)))
    )
    expect tab.screen().contains("feel the same") == feel_alike
    expect tab.texts(css(".candidate small"))
      == field.filter(_ => feel_alike).map(hold => "{hold.set.name}, crate {hold.set.crate}")
  }
}

// For use that no model has followed: takes the pile from Crates and the remarks from the trail,
// and expects the rest of the Sort screen to follow from those.
pub fn expect_screens_agree(tab: BrowserTab) {
  saved = match tab.stored(:unsent, "gym") {
    some(text) => (Save.read(text) else panic("the save is damaged")).stock().gym
    none => invented_gym()
  }

  (gym, sets) = (saved.holds, saved.sets)
  is_ticked = tab.stored(:local, "color-first") == "true"
  tab.click("Crates")
  pile = holds_shown(tab, gym, "[data-status=missing]")
  found = holds_shown(tab, gym, "[data-status=found]")
  tab.click("Sort")
  crated = holds_shown(tab, gym, ".crated .piece-name").reversed()
  expect titles(crated).sorted() == titles(found).sorted()
  remarks = tab.texts(css(".reply")).map(caption => remark_for(caption, gym))
  is_practice = tab.is_visible("Stop practicing")
  Model {
    gym,
    sets,
    pile,
    crated,
    remarks,
    is_practice,
    held: held_in(tab),
    is_ticked,
  }.expect_screen(tab)
}

fn remark_for(caption: Str, gym: [Hold]) -> Remark {
  var remarks: List<Remark> = [:whole_gym, :cant_tell_color]
  for color in Color.all { remarks.push(:saw(color)) }
  for feature in Feature.all { remarks.push(:felt(feature)) }
  for question in Question.all { remarks.push(:cant_tell(question)) }
  for hold in gym { remarks += [:refused(hold), :looks_like(hold)] }
  remarks.first_where(remark => remark.caption() == caption) else panic("not a remark")
}

type Move =
  | say(Remark)
  | back
  | change(Int)
  | start_again
  | reload
  | confirm(Hold)
  | undo(Hold)
  | tick(Hold)
  | correct(was: Hold, now: Hold)
  | leftover
  | start_practice
  | stop_practice
  | toggle_color_first

// What the screen offers, in groups by kind, so that a long list of pictures doesn't crowd out the
// rest.
fn Model.moves(self, tab: BrowserTab, real: Model) -> List<List<Move>> {
  var onward = List<Move>(), backward: List<Move> = [:reload]
  if @asks_color() {
    onward = @colors().map(color => Move.say(:saw(color))) + [:say(:cant_tell_color)]
  } else if question_shown(tab) is some(question) {
    onward =
      question.answers().map(answer => Move.say(:felt(answer))) + [:say(:cant_tell(question))]
  } else if @verdict() is some(hold) {
    onward = [:confirm(hold), :confirm(hold), :say(:refused(hold))]
  } else if @searched().is_empty() and not @crated.is_empty() {
    onward = [:leftover]
  } else if tab.is_visible("Search the whole gym") {
    onward = [:say(:whole_gym)]
  }

  if tab.count(css(".reply")) > 0 {
    backward += [:back, :back, :start_again]
    for at in 0..@remarks.size { backward.push(:change(at)) }
  }

  pictures = holds_shown(tab, @gym, ".candidate .piece-name, .near-match .piece-name")
    .map(hold => Move.say(:looks_like(hold)))
  corrections = @crated.map(hold => Move.undo(hold))
    + @gym
      .filter(
        hold => hold.name is "Cobble" | "Kettle" | "Chip 1" | "Nub" and not real.crated.has(hold)
      )
      .map(hold => Move.tick(hold))

  // Moving a hold between Feet and Jugs makes and breaks twins.
  edits = @gym.filter_map(hold => {
    if hold.set.name is not "Feet" | "Jugs" { return none }
    other = try @gym.first_where(it => it.set != hold.set)
    some(Move.correct(hold, Hold { ..hold, set: other.set }))
  })

  [onward, onward, onward, backward, pictures, corrections, edits].filter(
    group => not group.is_empty()
  )
}

fn Model.practice_move(self) -> Move? {
  if @is_practice { return :stop_practice }
  if @remarks.is_empty() and not @pile.is_empty() { :start_practice } else { none }
}

fn holds_shown(tab: BrowserTab, gym: [Hold], selector: Str) -> List<Hold> {
  tab.texts(css(selector))
    .map(title => gym.first_where(hold => hold.name == title) else panic("not a hold"))
}

fn Model.play_on_page(self, tab: BrowserTab, move: Move) {
  match move {
    :say(:felt(feature)) => tab.click(feature.label)
    :say(:saw(color)) => tab.click(color.label)
    :say(:cant_tell(_) | :cant_tell_color) => tab.click("Can't tell")
    :say(:refused(_)) => tab.click("Not this one")
    :say(:whole_gym) => tab.click("Search the whole gym")
    :say(:looks_like(hold)) => tab.click(css("button .piece-name", text: hold.name))
    :back => tab.click("Back")
    :change(at) => tab.click("Change “{@remarks[at].caption()}”")
    :start_again => tab.click("Start again")
    :reload => tab.reload()
    :confirm(hold) =>
      tab.click(if @crated.has(hold) { "I've swapped them" } else { "Yes, crate it" })
    :undo(hold) => tab.click("Undo {hold.name}")
    :tick(hold) => click_each(tab, ["Wall", hold.name, "Sort"])
    :correct(was, now) => {
      click_each(tab, ["Wall", "Edit the gym"])
      tab.click("Change {was.name}")
      tab.type("Set", now.set.name)
      click_each(tab, ["Save", "Sort"])
    }
    :leftover => tab.click("I have one left over")
    :start_practice => tab.click("No pile nearby? Hand me a hold")
    :stop_practice => tab.click("Stop practicing")
    :toggle_color_first => toggle_color_first(tab)
  }
}

fn Model.key_for(self, move: Move) -> Text? {
  match move {
    :say(:felt(feature)) => "{(try feature.question.answers().find(feature)) + 1}"
    :say(:saw(color)) => "{(try @colors().first_items(9).find(color)) + 1}"
    :say(:cant_tell(_) | :cant_tell_color) => "0"
    :say(:refused(_)) => "n"
    :confirm(_) => "y"
    :back => "backspace"
    else => none
  }
}

fn Model.play(edit self, move: Move, real: Model) {
  if @is_practice and move is :stop_practice | :reload | :tick(_) | :toggle_color_first {
    self = Model { ..real, is_ticked: @is_ticked }
  }

  match move {
    :say(remark) => {
      if @remarks.last() is some(:looks_like(_)) { _ = @remarks.pop() }
      @remarks.push(remark)
    }
    :back => _ = @remarks.pop()
    :change(at) => @remarks.truncate(at)
    :start_again | :stop_practice => @remarks.clear()
    :reload => self = Model { ..self, remarks: [], is_ticked: @is_saved_ticked }
    :toggle_color_first => self = Model {
      ..self,
      remarks: [],
      is_ticked: not @is_ticked,
      is_saved_ticked: not @is_ticked,
    }
    :start_practice => self = Model {
      gym: real.gym,
      sets: real.sets,
      pile: real.pile,
      is_practice: true,
      is_ticked: @is_ticked,
    }
    :correct(was, now) => {
      @gym = swapped(@gym, was, now)
      @pile = swapped(@pile, was, now)
      @crated = swapped(@crated, was, now)
      if @strays.swap_remove(was) { @strays.add(now) }
      for edit remark in @remarks {
        if remark == :refused(was) { remark = :refused(now) }
        if remark == :looks_like(was) { remark = :looks_like(now) }
      }
    }
    :leftover => @remarks = [:whole_gym]
    :confirm(hold) => {
      if not @pile.has(hold) and not @crated.has(hold) { @strays.add(hold) }
      @pile.retain(other => other != hold)
      if not @crated.has(hold) { @crated.push(hold) }
      if @held == hold { @held = none }
      @remarks.clear()
    }
    :undo(hold) => {
      @crated.retain(other => other != hold)
      if not @strays.swap_remove(hold) { @pile.push(hold) }
      if @is_practice and @pile == [hold] {
        @held = hold
        @remarks.clear()
      }
    }
    :tick(hold) => if @pile.has(hold) {
      @pile.retain(other => other != hold)
    } else {
      @pile.push(hold)
    }
  }
}

fn swapped(holds: [Hold], was: Hold, now: Hold) -> List<Hold> {
  holds.map(hold => if hold == was { now } else { hold })
}

// Cobble and Kettle differ in one answer, so "can't tell" often leaves them undecided.
const piles: List<List<Piece>> = [
  [:cobble],
  [:cobble, :kettle],
  [:erratic, :cobble, :kettle, :horn, :bagel, :scone, :wren, :russet, :pip, :mimas, :tusk, :buoy],
]

test "two tabs that share a pile each agree with the model, after every move" with test_tabs {
  set_time_limit(120s)
  seed = each(0..18)  // A session takes seconds, so a generated seed's 200 would take too long.
  pile = piles[seed % piles.size]

  // The first twelve sessions keep both tabs on the real pile, where they get in each other's way.
  play_session(
    open_pile(pile),
    Model { gym: invented_gym().holds, sets: invented_gym().sets, pile: pieces(pile) },
    seed,
    may_practice: seed >= 12,
  )
}

test "they agree with it among twins too, while holds move from set to set" with test_tabs {
  set_time_limit(120s)
  seed = each(0..6)
  gym = with_holds(with_holds(small_gym(), "Jugs", "Nub", chip), "Jugs", "Tub", bucket)
  pile = if seed % 2 == 0 { gym.holds } else { [named(gym, "Chip 2"), named(gym, "Tub")] }
  play_session(open_stock(Stock(gym, pile)), Model { gym: gym.holds, sets: gym.sets, pile }, seed)
}

test "they agree with it with the color asked first, while either changes the box" with test_tabs {
  set_time_limit(120s)
  seed = each(0..6)
  has_twins = seed % 2 == 0
  gym = if has_twins { with_holds(small_gym(), "Jugs", "Nub", chip) } else { invented_gym() }
  pile = if has_twins { gym.holds } else { pieces([:cobble, :kettle, :bagel, :wren, :tusk]) }
  tab = open_stock(Stock(gym, pile))
  toggle_color_first(tab)
  start = Model { gym: gym.holds, sets: gym.sets, pile, is_ticked: true, is_saved_ticked: true }
  play_session(tab, start, seed, may_practice: not has_twins)
}

fn play_session(first_tab: BrowserTab, start: Model, seed: Int, may_practice: Bool = false) {
  var rng = random.new(seed)
  tabs = [first_tab, open_tab("/")]
  var real = start, models = [start, start]
  for _ in 0..40 {
    at = Int(rng.below(4) == 0)
    var groups = models[at].moves(tabs[at], real)
    if may_practice and models[at].practice_move() is some(switch) {
      if rng.below(if switch == :start_practice { 2 } else { 12 }) == 0 { groups = [[switch]] }
    }

    if start.is_ticked and rng.below(if models[at].is_ticked { 12 } else { 3 }) == 0 {
      groups = [[:toggle_color_first]]
    }

    group = groups[rng.below(groups.size)]
    move = group[rng.below(group.size)]

    // Any sooner, and it may be too quick.
    if move is :confirm(_) and models[at].remarks.is_empty() { wait(600ms) }
    if models[at].key_for(move) is some(pressed) and rng.below(2) == 0 {
      tabs[at].press(pressed)
    } else {
      models[at].play_on_page(tabs[at], move)
    }

    models[at].play(move, real)
    if move is :correct(_, _) { models[1 - at].play(move, real) }
    if not models[at].is_practice {
      real = Model { ..models[at], remarks: [] }
    } else if models[at].held is none {
      models[at].held = held_in(tabs[at])  // The page may hand over any hold of the pile.
    }

    if not models[1 - at].is_practice {
      other = models[1 - at]
      models[1 - at] = Model { ..real, remarks: other.remarks, is_ticked: other.is_ticked }
    }

    for index, model in models { model.expect_screen(tabs[index]) }
  }
}
