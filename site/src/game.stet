// The page's state, and the loop that moves it on.
import ./hands
import ./headphones
import ./rules/boom { Controls }
import ./rules/clock { tick_seconds }
import ./rules/grading { Grade, LineGrade }
import ./rules/recording { Dip, Take }
import ./rules/session { Session }
import ./scenes/program { Title }
import ./views/column

pub var title = Title.terrace
pub live scene = @title.scene()

// The player has rehearsed or rolled since the page opened.
pub var has_begun = false

pub var session = Session(Title.terrace.scene(), Controls())
pub live phase = @session.phase
pub live tick = @session.tick()
pub live is_shooting = @session.is_shooting()
pub live is_playing_back = @session.is_playing_back()
pub live is_skipping = @session.is_skipping
pub live has_recording = @phase is :rolling | :wrap | :playback
pub live takes = @session.rushes.takes
pub live edit_report = @session.rushes.edit_report()
pub live is_showing_edit = @session.is_showing_edit()
pub live sample = @session.sample()

// The line that the guides are for.
pub live cue_index = @session.cue()
pub live cue = @cue_index.map(index => @scene.lines[index])

// The report on the take that's chosen, or on the edit.
pub live report = if @is_showing_edit {
  some(@edit_report)
} else if @session.has_finished_take() {
  some(grading.report(@session.recording))
} else {
  none
}

pub live dips: List<Dip> = if @has_recording and not @is_showing_edit {
  @session.recording.dips()
} else {
  []
}

// The grades that are known so far, from the first line on.
pub live line_grades: List<LineGrade> = if @report is some(report) {
  report.line_grades
} else if @phase == :rolling {
  grading.grades_so_far(@session.recording)
} else {
  []
}

// The take that a line is seen and heard from. The edit may have none.
pub fn take_of(index: Size) -> Take? {
  if not @is_showing_edit { return @session.recording }
  @takes[try @session.rushes.sources[index]]
}

// How well each word of a line came through.
pub fn word_grades(index: Size) -> List<Grade> {
  line = @scene.lines[index]
  it = take_of(index) else return line.speech.words.map(_ => Grade.lost)
  grading.word_grades(it, line)
}

// The scenes that have been left, each with its takes.
var set_aside = Map<Title, Session>()

pub fn choose(next: Title) {
  if next == @title or @is_shooting { return }
  @session.stand_by()
  @set_aside[@title] = @session
  @title = next

  // The switch holds for all scenes.
  was_skipping = @is_skipping
  @session = @set_aside.swap_remove(next) else Session(@scene, hands.controls)
  @session.set_skipping(was_skipping)
}

// What each kind of press does to the page. `act` rehearses or rolls, and `choose` picks a take or
// the edit. On a phone a button may be a long way below the stage, so most that start the scene
// scroll to it. Play doesn't, so that it stays under the finger, ready to pause.
table Press     | focuses_stage: Bool | starts_sound: Bool | scrolls_to_stage: Bool {
  act           | true                | true               | true
  choose        | true                | true               | true
  dip           | false               | true               | true
  play_or_pause | false               | true               | false
  cut           | true                | false              | false
}

fn respond_to(press: Press) {
  if press.focuses_stage { Window.focus("stage") }

  // A browser lets the sound start only during a press.
  if press.starts_sound { headphones.plug_in() }

  // While a take rolls, nothing may move the stage under the pointer.
  if press.scrolls_to_stage and @phase != :rolling { Window.scroll_into_view("stage") }

  if press == :act {
    @has_begun = true
    column.return_to_cue()
  }
}

pub fn rehearse(line: Size = 0) {
  respond_to(:act)
  @session.rehearse(line: line)
}

pub fn roll(line: Size = 0) {
  respond_to(:act)
  @session.roll(line: line)
}

pub fn cut() {
  respond_to(:cut)
  @session.cut()
}

pub fn play_take(number: Int) {
  respond_to(:choose)
  @session.play_take(number)
}

pub fn play_edit() {
  respond_to(:choose)
  @session.play_edit()
}

pub fn play_or_pause() {
  respond_to(:play_or_pause)
  @session.play_or_pause()
}

// Playback jumps to this many ticks before a dip, so that it can be seen coming.
const run_up = 45

pub fn play_dip(dip: Dip) {
  respond_to(:dip)
  @session.seek(dip.start - run_up)
  if not @is_playing_back { @session.play_or_pause() }
}

pub fn seek(to: Int) { @session.seek(to) }

pub fn toggle_skipping() { @session.set_skipping(not @is_skipping) }

// A hidden tab gets no frames. The scene waits for the player, so a long gap counts as this.
const longest_gap = 0.25

task run {
  var last_frame = await Window.next_frame()

  // Starting halfway through a tick keeps a 60 Hz screen at one tick a frame, despite its jitter.
  var owed = tick_seconds / 2.0
  loop {
    drawn = @session.position()
    now = await Window.next_frame()
    owed += min((now - last_frame) / 1000.0, longest_gap)
    last_frame = now
    var ticks = List<Controls>()
    while owed >= tick_seconds {
      owed -= tick_seconds
      hands.advance()
      ticks.push(hands.controls)
    }

    @session.advance_frame(drawn, ticks)
  }
}
