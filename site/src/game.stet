// The page's state, and the loop that moves it on.
import ./hands
import ./headphones
import ./rules/boom { Controls }
import ./rules/clock { tick_seconds }
import ./rules/grading { Grade, Mark }
import ./rules/recording { Dip, Take }
import ./rules/session { Session }
import ./scenes/program { Title }

pub var title = Title.terrace
pub live scene = @title.scene()

// How often the player has rehearsed, rolled or chosen a take since the page opened.
pub var starts = 0
pub live has_begun = @starts > 0

pub var session = Session(Title.terrace.scene(), Controls())
pub live phase = @session.phase
pub live tick = @session.tick()
pub live is_shooting = @session.is_shooting()
pub live is_playing_back = @session.is_playing_back()
pub live is_skipping = @session.is_skipping
pub live has_recording = @phase is :rolling | :wrap | :playback
pub live takes = @session.rushes.takes
pub live edit_report = @session.rushes.edit_report()
pub live is_showing_edit = @session.is_showing_edit()
pub live sample = @session.sample()

// The line that the guides are for.
pub live cue_index = @session.cue()
pub live cue = @cue_index.map(index => @scene.lines[index])

// The report on the take that's chosen, or on the edit.
pub live report = if @is_showing_edit {
  some(@edit_report)
} else if @session.has_finished_take() {
  some(grading.report(@session.recording))
} else {
  none
}

pub live dips: List<Dip> = if @has_recording and not @is_showing_edit {
  @session.recording.dips()
} else {
  []
}

// The marks that are known so far, from the first line on.
pub live marks: List<Mark> = if @report is some(report) {
  report.marks
} else if @phase == :rolling {
  grading.marks_so_far(@session.recording)
} else {
  []
}

// The take that a line is seen and heard from. The edit may have none.
pub fn take_of(index: Size) -> Take? {
  if not @is_showing_edit { return @session.recording }
  @takes[try @session.rushes.sources[index]]
}

// How well each word of a line came through.
pub fn word_grades(index: Size) -> List<Grade> {
  line = @scene.lines[index]
  it = take_of(index) else return line.speech.words.map(_ => Grade.lost)
  line.speech.words.map(word => grading.word_grade(it.samples, line, word, first: it.start))
}

// The scenes that have been left, each with its takes.
var set_aside = Map<Title, Session>()

pub fn choose(next: Title) {
  if next == @title or @is_shooting { return }
  @session.stand_by()
  @set_aside[@title] = @session
  @title = next

  // The switch holds for all scenes.
  was_skipping = @is_skipping
  @session = @set_aside.swap_remove(next) else Session(@scene, hands.controls)
  @session.set_skipping(was_skipping)
}

pub fn rehearse(line: Size = 0) {
  @session.rehearse(line: line)
  take_the_floor()
}

pub fn roll(line: Size = 0) {
  @session.roll(line: line)
  take_the_floor()
}

pub fn cut() {
  @session.cut()
  Window.focus("stage")
}

// The keys go to the stage.
fn take_the_floor() {
  @starts += 1
  Window.focus("stage")
  present()
}

// What has been started has to be heard and seen. The sound starts while the browser still counts
// this as a press, and on a phone the button may be a long way below the stage.
fn present() {
  headphones.plug_in()

  // A press during a take starts nothing, and mustn't move the stage under the pointer.
  if @phase != :rolling { Window.scroll_into_view("stage") }
}

pub fn play_take(number: Int) {
  @session.play_take(number)
  take_the_floor()
}

pub fn play_edit() {
  @session.play_edit()
  take_the_floor()
}

pub fn play_or_pause() {
  @session.play_or_pause()
  headphones.plug_in()
}

pub fn seek(to: Int) { @session.seek(to) }

pub fn toggle_skipping() { @session.set_skipping(not @is_skipping) }

pub fn play_from(start: Int) {
  @session.seek(start)
  if @session.playhead.is_paused { @session.play_or_pause() }
  present()
}

// A hidden tab gets no frames. The scene waits for the player, so a long gap counts as this.
const longest_gap = 0.25

task run {
  var last_frame = await Window.next_frame()

  // Starting halfway through a tick keeps a 60 Hz screen at one tick a frame, despite its jitter.
  var owed = tick_seconds / 2.0
  loop {
    drawn = @session.position()
    now = await Window.next_frame()
    owed += min((now - last_frame) / 1000.0, longest_gap)
    last_frame = now
    var ticks = List<Controls>()
    while owed >= tick_seconds {
      owed -= tick_seconds
      hands.advance()
      ticks.push(hands.controls)
    }

    @session.advance_frame(drawn, ticks)
  }
}
