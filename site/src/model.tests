// A plain model of the Sort screen. It shares only the gym's tables with the page, and none of its
// rules, so that one slip can't change both.
import random
import test_tabs { BrowserTab, css, open_tab, wait }
import ./invented { Piece }
import ./features { Feature, Question }
import ./helpers { headline, in_hand, open_pile, total }

type Remark = felt(Feature) | cant_tell(Question) | refused(Piece) | whole_gym | looks_like(Piece)

fn Remark.caption(self) -> Text {
  match self {
    :felt(feature) => feature.phrase
    :cant_tell(question) => "{question.topic.lower_ascii()}: can't tell"
    :refused(piece) => "not {piece.hold().name}"
    :whole_gym => "whole gym"
    :looks_like(piece) => "looks like {piece.hold().name}"
  }
}

type Model {
  pile: List<Piece>,
  crated: List<Piece> = [],
  strays: Set<Piece> = Set(),
  remarks: List<Remark> = [],
  is_practice: Bool = false,
  held: Piece? = none,
}

fn Model.searched(self) -> List<Piece> {
  Piece.all.filter(piece => @pile.has(piece) or @remarks.has(:whole_gym))
}

fn Model.fitting(self, take holds: List<Piece>) -> List<Piece> {
  for remark in @remarks {
    if remark is :felt(feature) {
      holds.retain(piece => piece.hold().answer(feature.question) == feature)
    }

    if remark is :refused(refused) { holds.retain(piece => piece != refused) }
  }

  holds
}

fn Model.candidates(self) -> List<Piece> { @fitting(@searched()) }

fn Model.verdict(self) -> Piece? {
  if @remarks.last() is some(:looks_like(piece)) { return piece }
  [only] = @candidates() else return none
  only
}

fn titles(holds: [Piece]) -> List<Text> { holds.map(piece => piece.hold().name) }

fn question_shown(tab: BrowserTab) -> Question? {
  shown = headline(tab)
  Question.all.first_where(question => question.wording == shown)
}

fn Model.expect_screen(self, tab: BrowserTab) {
  (found, missing) = (@crated.size, @pile.size)
  expect total(tab) == "{found} found + {missing} missing = {found + missing} off the wall"
  expect tab.texts(css(".crated .piece-name")) == titles(@crated.reversed())
  expect tab.is_visible("Practice") == @is_practice and in_hand(tab) == @held
  expect match @held {
    some(piece) => @is_practice and @pile.has(piece)
    none => not @is_practice or @pile.is_empty()
  }

  if @verdict() is some(piece) {
    expect headline(tab) == "It's {piece.hold().name}."
    expect tab.texts(css(".address dd")) == [piece.hold().set.name, "{piece.set.crate}"]
    expect tab.count(css(".notice")) == Int(not @pile.has(piece))
  } else if @searched().is_empty() {
    expect headline(tab) == if found == 0 { "There's no pile yet." } else { "Every hold is home." }
    return
  } else if @candidates().is_empty() {
    @expect_near_matches(tab)
  } else {
    @expect_question(tab)
  }

  expect tab.texts(css(".reply")) == @remarks.map(remark => remark.caption())
}

fn Model.expect_near_matches(self, tab: BrowserTab) {
  place = if @remarks.has(:whole_gym) { "gym" } else { "pile" }
  expect headline(tab) == "Nothing in the {place} fits."
  offered = tab.texts(css(".near-match .piece-name"))
  allowed = titles(@searched().filter(piece => not @remarks.has(:refused(piece))))
  expect offered.size == min(3, allowed.size)
  expect allowed.count(title => offered.has(title)) == offered.size
  expect tab.is_visible("Search the whole gym") == not @fitting(Piece.all).is_empty()
}

// Any question will do that narrows the field and hasn't been passed over.
fn Model.expect_question(self, tab: BrowserTab) {
  field = @candidates()
  expect tab.texts(css(".candidate")) == titles(field)
  useful = Question.all.filter(
    question => not @remarks.has(:cant_tell(question))
      and field.any(piece => piece.hold().answer(question) != field[0].hold().answer(question))
  )
  if question_shown(tab) is some(question) {
    expect useful.has(question)
    counts = question.answers()
      .map(answer => field.count(piece => piece.hold().answer(question) == answer))
    expect tab.texts(css(".leaves")) == (counts + [field.size]).map(count => "{count} left")
  } else {
    expect useful.is_empty() and headline(tab) == "It's one of these {field.size}."
  }
}

// For use that no model has followed: takes the pile from Crates and the remarks from the trail,
// and expects the rest of the Sort screen to follow from those.
pub fn expect_screens_agree(tab: BrowserTab) {
  tab.click("Crates")
  pile = holds_shown(tab, "[data-status=missing]")
  found = holds_shown(tab, "[data-status=found]")
  tab.click("Sort")
  crated = holds_shown(tab, ".crated .piece-name").reversed()
  expect titles(crated).sorted() == titles(found).sorted()
  remarks = tab.texts(css(".reply")).map(caption => remark_for(caption))
  is_practice = tab.is_visible("Stop practicing")
  Model { pile, crated, remarks, is_practice, held: in_hand(tab) }.expect_screen(tab)
}

fn remark_for(caption: Str) -> Remark {
  var remarks: List<Remark> = [:whole_gym]
  for feature in Feature.all { remarks.push(:felt(feature)) }
  for question in Question.all { remarks.push(:cant_tell(question)) }
  for piece in Piece.all { remarks += [:refused(piece), :looks_like(piece)] }
  remarks.first_where(remark => remark.caption() == caption) else panic("not a remark")
}

type Move =
  | say(Remark)
  | back
  | change(Int)
  | start_again
  | reload
  | confirm(Piece)
  | undo(Piece)
  | tick(Piece)
  | leftover
  | start_practice
  | stop_practice

// What the screen offers, in groups by kind, so that a long list of pictures doesn't crowd out the
// rest.
fn Model.moves(self, tab: BrowserTab, real: Model) -> List<List<Move>> {
  var onward = List<Move>(), backward: List<Move> = [:reload]
  if question_shown(tab) is some(question) {
    onward =
      question.answers().map(answer => Move.say(:felt(answer))) + [:say(:cant_tell(question))]
  } else if @verdict() is some(piece) {
    onward = [:confirm(piece), :confirm(piece), :say(:refused(piece))]
  } else if @searched().is_empty() and not @crated.is_empty() {
    onward = [:leftover]
  } else if tab.is_visible("Search the whole gym") {
    onward = [:say(:whole_gym)]
  }

  if tab.count(css(".reply")) > 0 {
    backward += [:back, :back, :start_again]
    for at in 0..@remarks.size { backward.push(:change(at)) }
  }

  pictures = holds_shown(tab, ".candidate, .near-match .piece-name")
    .map(piece => Move.say(:looks_like(piece)))
  corrections = @crated.map(piece => Move.undo(piece))
    + [Piece.cobble, Piece.kettle]
      .filter(piece => not real.crated.has(piece))
      .map(piece => Move.tick(piece))
  [onward, onward, onward, backward, pictures, corrections].filter(group => not group.is_empty())
}

fn Model.practice_move(self) -> Move? {
  if @is_practice { return :stop_practice }
  if @remarks.is_empty() and not @pile.is_empty() { :start_practice } else { none }
}

fn holds_shown(tab: BrowserTab, selector: Str) -> List<Piece> {
  tab.texts(css(selector))
    .map(title => Piece.from_name(title.lower_ascii()) else panic("not a hold"))
}

fn Model.play_on_page(self, tab: BrowserTab, move: Move) {
  match move {
    :say(:felt(feature)) => tab.click(feature.label)
    :say(:cant_tell(_)) => tab.click("Can't tell")
    :say(:refused(_)) => tab.click("Not this one")
    :say(:whole_gym) => tab.click("Search the whole gym")
    :say(:looks_like(piece)) => tab.click(css("button .piece-name", text: piece.hold().name))
    :back => tab.click("Back")
    :change(at) => tab.click("Change “{@remarks[at].caption()}”")
    :start_again => tab.click("Start again")
    :reload => tab.reload()
    :confirm(piece) =>
      tab.click(if @crated.has(piece) { "I've swapped them" } else { "Yes, crate it" })
    :undo(piece) => tab.click("Undo {piece.hold().name}")
    :tick(piece) => for label in ["Wall", piece.hold().name, "Sort"] { tab.click(label) }
    :leftover => tab.click("I have one left over")
    :start_practice => tab.click("No pile nearby? Hand me a hold")
    :stop_practice => tab.click("Stop practicing")
  }
}

fn key_for(move: Move) -> Text? {
  match move {
    :say(:felt(feature)) => "{(try feature.question.answers().find(feature)) + 1}"
    :say(:cant_tell(_)) => "0"
    :say(:refused(_)) => "n"
    :confirm(_) => "y"
    :back => "backspace"
    else => none
  }
}

fn Model.play(edit self, move: Move, real: Model) {
  if @is_practice and move is :stop_practice | :reload | :tick(_) { self = copy real }
  match move {
    :say(remark) => {
      if @remarks.last() is some(:looks_like(_)) { _ = @remarks.pop() }
      @remarks.push(remark)
    }
    :back => _ = @remarks.pop()
    :change(at) => @remarks.truncate(at)
    :start_again | :reload | :stop_practice => @remarks.clear()
    :start_practice => self = Model { pile: real.pile, is_practice: true }
    :leftover => @remarks = [:whole_gym]
    :confirm(piece) => {
      if not @pile.has(piece) and not @crated.has(piece) { @strays.add(piece) }
      @pile.retain(other => other != piece)
      if not @crated.has(piece) { @crated.push(piece) }
      if @held == piece { @held = none }
      @remarks.clear()
    }
    :undo(piece) => {
      @crated.retain(other => other != piece)
      if not @strays.swap_remove(piece) { @pile.push(piece) }
      if @is_practice and @pile == [piece] {
        @held = piece
        @remarks.clear()
      }
    }
    :tick(piece) => if @pile.has(piece) {
      @pile.retain(other => other != piece)
    } else {
      @pile.push(piece)
    }
  }
}

// Cobble and Kettle differ in one answer, so "can't tell" often leaves them undecided.
const piles: List<List<Piece>> = [
  [:cobble],
  [:cobble, :kettle],
  [:erratic, :cobble, :kettle, :horn, :bagel, :scone, :wren, :russet, :pip, :mimas, :tusk, :buoy],
]

test "two tabs that share a pile each agree with the model, after every move" with test_tabs {
  set_time_limit(120s)
  seed = each(0..18)  // A session takes seconds, so a generated seed's 200 would take too long.
  var rng = random.new(seed)
  pile = piles[seed % piles.size]
  tabs = [open_pile(pile), open_tab("/")]
  var real = Model { pile }, models = [Model { pile }, Model { pile }]
  for _ in 0..40 {
    at = Int(rng.below(4) == 0)
    var groups = models[at].moves(tabs[at], real)

    // The first twelve sessions keep both tabs on the real pile, where they get in each other's
    // way.
    if seed >= 12 and models[at].practice_move() is some(switch) {
      if rng.below(if switch == :start_practice { 2 } else { 12 }) == 0 { groups = [[switch]] }
    }

    group = groups[rng.below(groups.size)]
    move = group[rng.below(group.size)]
    if key_for(move) is some(pressed) and rng.below(2) == 0 {
      if move is :confirm(_) { wait(600ms) }  // Any sooner, and it may be a double press.
      tabs[at].press(pressed)
    } else {
      models[at].play_on_page(tabs[at], move)
    }

    models[at].play(move, real)
    if not models[at].is_practice {
      real = Model { ..models[at], remarks: [] }
    } else if models[at].held is none {
      models[at].held = in_hand(tabs[at])  // The page may hand over any hold of the pile.
    }

    if not models[1 - at].is_practice {
      models[1 - at] = Model { ..real, remarks: models[1 - at].remarks }
    }

    for index, model in models { model.expect_screen(tabs[index]) }
  }
}
