// The first screen, which has the user's own children.
import ../../src/family
import ./child_card { ChildCard }
import ./layout { Field, Shell }

view Home() at "/" in Shell {
  live children = await Server.family.children()

  <h1>"Your family"</h1>
  for child in @children {
    <ChildCard child={child}/>
  }
  <form
    class="card"
    on.submit={
      _ = await Server.family.join_waiting_list(form)
      form.reset()
    }
  >
    <Field label="Child's name" name="name" required autocomplete="off"/>
    <Field label="Note for the leader" name="note" autocomplete="off"/>
    <button class="primary">"Join the waiting list"</button>
  </form>
}
