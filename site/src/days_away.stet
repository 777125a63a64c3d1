// A child's days away, which their family and the leaders see and change alike.
import time { Date }
import widgets/dialog
import ../../src/days_away
import ../../src/model/stretch { Stretch }
import ./dates
import ./layout { Field }

// The part of a child's card.
pub view DaysAway(child_id: Text, name: Text, stretches: List<Stretch>) {
  var is_changing = false

  <div class="term days-away">
    <div class="row spread">
      <h3>"Days away"</h3>
      <button
        class="small"
        aria-label="Enter or take back days away for {name}"
        on.click={@is_changing = true}
      >
        "Enter or take back"
      </button>
    </div>
    if stretches.is_empty() {
      <p class="muted">
        "None yet. Enter a trip as soon as you know of it, even if no meetings are planned for then."
      </p>
    } else {
      <ul class="stretches">
        for stretch in stretches { <li>{dates.stretch(stretch)}</li> }
      </ul>
    }
  </div>
  if @is_changing {
    <DaysAwayDialog
      child_id={child_id}
      name={name}
      stretches={stretches}
      on.close={@is_changing = false}
    />
  }
}

// For a column of a leader's list.
pub view DaysAwayCell(stretches: List<Stretch>, label: Str = "") {
  <div class="two-lines">
    for stretch in stretches {
      <span>{label}<span class="stretch">{dates.stretch(stretch)}</span></span>
    }
  </div>
}

type Wish = enter | take_back

pub view DaysAwayDialog(child_id: Text, name: Text, stretches: List<Stretch>, on.close) {
  fn save(wish: Wish, first: Date, last: Date) {
    match wish {
      :enter => await Server.days_away.enter(child_id, first, last)
      :take_back => await Server.days_away.take_back(child_id, first, last)
    }
  }

  <dialog.Dialog aria-label="{name}'s days away" on.close={on.close()}>
    <h2>"{name}'s days away"</h2>
    if not stretches.is_empty() {
      <ul class="list">
        for stretch in stretches {
          <li>
            <div>{dates.stretch(stretch)}</div>
            <button
              class="ghost small"
              aria-label="Take back {dates.stretch(stretch)}"
              on.click={await save(:take_back, stretch.first, stretch.last)}
            >
              "Take back"
            </button>
          </li>
        }
      </ul>
    }
    <form
      key={child_id}
      on.submit={
        await save(form)
        form.reset()
        await on.close()
      }
    >
      <div class="field-pair">
        <Field label="First day" name="first" type="date" required autofocus/>
        <Field label="Last day" name="last" type="date" required/>
      </div>
      <p class="muted">"Both days are included. For a single day, give it twice."</p>
      <footer>
        <button type="button" on.click={on.close()}>"Close"</button>
        <button class="primary" name="wish" value="enter">"Enter these days"</button>
        if not stretches.is_empty() {
          <button name="wish" value="take_back">"Take them back"</button>
        }
      </footer>
    </form>
  </dialog.Dialog>
}
