// The dialogs in which a parent puts a child on the waiting list, or corrects their details.
import editing { Draft }
import widgets/dialog
import ../../src/family { OwnChild }
import ../../src/model/child { Profile }
import ./layout { Field }

pub view JoinDialog(on.close) {
  var draft = Draft<Profile>.blank()

  <dialog.Dialog aria-label="Put a child on the waiting list" on.close={on.close()}>
    <form
      edits={edit @draft}
      key={1}
      on.submit={
        _ = await Server.family.join_waiting_list(form)
        form.reset()
        await on.close()
      }
    >
      <h2>"Put a child on the waiting list"</h2>
      <ProfileFields profile={edit @draft}/>
      <footer>
        <button type="button" on.click={on.close()}>"Cancel"</button>
        <button class="primary">"Join the list"</button>
      </footer>
    </form>
  </dialog.Dialog>
}

pub view EditProfileDialog(child: OwnChild, on.close) {
  var draft = Draft.of(child.profile)

  <dialog.Dialog aria-label="Edit {child.profile.name}'s details" on.close={on.close()}>
    <form
      edits={edit @draft}
      key={child.id}
      on.submit={
        await Server.family.update(child.id, form)
        await on.close()
      }
    >
      <h2>{child.profile.name}</h2>
      <ProfileFields profile={edit @draft}/>
      <footer>
        <button type="button" on.click={on.close()}>"Cancel"</button>
        <button class="primary">"Save"</button>
      </footer>
    </form>
  </dialog.Dialog>
}

view ProfileFields(edit profile: Draft<Profile>) {
  <Field label="Child's name" value={edit @profile.name} required autocomplete="off"/>
  <Field
    label="Note (optional)"
    placeholder="Their age, or what they enjoy"
    value={edit @profile.note}
    autocomplete="off"
  />
  <p class="muted">"Only your family and the circle's leaders can see these."</p>
}
