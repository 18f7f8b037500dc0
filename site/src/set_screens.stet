// Where a teacher makes a set, or changes one.
import calls
import editing { Draft }
import router
import widgets/dialog
import widgets/toasts
import ../../src/extensions
import ../../src/people
import ../../src/sets { Plan }
import ./extension_list { ExtensionList, NewExtensionForm }
import ./layout { BackLink, Field, Shell }
import ./schedules { PhaseBadge, ZoneNote }

view NewSetScreen() at "/teach/sets/new" in Shell {
  var draft = Draft<Plan>.blank()

  <title>"New set"</title>
  <BackLink href="/teach" label="All problems"/>
  <h1>"New set"</h1>
  <form
    class="card"
    edits={edit @draft}
    key={1}
    on.submit={
      _ = await Server.sets.add(form)
      form.reset()
      router.replace("/teach")
    }
  >
    <PlanFields plan={edit @draft}/>
    <footer><button class="primary">"Make the set"</button></footer>
  </form>
}

view SetScreen(id: Text) at "/teach/sets/{id}" in Shell {
  live set = await Server.sets.one(id)
  live given = await Server.extensions.of_set(id)
  live everyone = await Server.people.list()
  live decision = calls.deciding_on(@set)
  var draft = Draft.of(@set.plan)

  fn delete() {
    question = "Delete “{@set.plan.name}” and its extensions?"
    if await dialog.confirm(question, accept: "Delete it", is_destructive: true) {
      await Server.sets.delete(@decision.seen)
      router.replace("/teach")
    }
  }

  <title>{@set.plan.name}</title>
  <BackLink href="/teach" label="All problems"/>
  <header>
    <hgroup>
      <h1>{@set.plan.name}</h1>
      <p><PhaseBadge phase={@set.phase}/></p>
    </hgroup>
    <div class="row">
      <a class="button" href="/scores?set={id}">"See its scores"</a>
      <button on.click={await delete()}>"Delete set"</button>
    </div>
  </header>
  <div class="columns">
    <form
      class="card"
      edits={edit @draft}
      key={id}
      on.submit={
        await Server.sets.update(id, form)
        toasts.show("The set is saved.", kind: :success)
      }
    >
      <h2>"Name and times"</h2>
      <PlanFields plan={edit @draft}/>
      <footer><button class="primary">"Save"</button></footer>
    </form>
    <NewExtensionForm set_id={id} everyone={@everyone}/>
  </div>
  <div class="stack">
    <h2>"Extensions"</h2>
    <ExtensionList set={@set} given={@given} everyone={@everyone}/>
  </div>
}

view PlanFields(edit plan: Draft<Plan>) {
  <Field label="Name" value={edit @plan.name} required/>
  <div class="columns times">
    <Field label="Opens" type="datetime-local" value={edit @plan.opens} required/>
    <Field label="Due" type="datetime-local" value={edit @plan.due} required/>
  </div>
  <ZoneNote/>
}
