// The scene's edit and its takes, any of which can be played back.
import ../game
import ../rules/grading { Verdict }
import ../rules/recording { Take }
import ./verdict { BestEdit, headline }

pub view Takes() {
  // Until there's a take, all that's left of the edit is the best from an earlier visit.
  if game.takes.is_empty() {
    <BestEdit/>
  } else {
    <div class="takes" role="group" aria-label="Takes">
      <Choice
        label="The edit"
        verdict={game.edit_report.verdict}
        is_chosen={game.is_showing_edit}
        on.choose={game.play_edit()}
      />

      // A long list scrolls, so the latest take comes first.
      for index, it in reverse game.takes key index { <TakeChoice number={index + 1} it={it}/> }
    </div>
  }
}

// The number of the take that's being played back.
live chosen_number = if game.session.has_finished_take() and not game.is_showing_edit {
  some(game.session.take_number)
} else {
  none
}

view TakeChoice(number: Size, it: Take) {
  live verdict = grading.report(it).verdict

  <Choice
    label="Take {number}"
    verdict={@verdict}
    is_chosen={@chosen_number == number}
    on.choose={game.play_take(number)}
  />
}

view Choice(label: Str, verdict: Verdict, is_chosen: Bool, on.choose) {
  <button
    class="small"
    class.spoiled={verdict == :spoiled}
    aria-pressed={is_chosen}
    disabled={game.is_shooting}
    on.click={on.choose()}
  >
    "{label} " <small>{headline(verdict)}</small>
  </button>
}
