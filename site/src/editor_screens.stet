// Where a teacher writes a new problem, or edits one.
import drafts
import editing { Draft }
import router
import ../../src/authoring { Locks, Sheet }
import ./ladder_editor { LadderEditor }
import ./layout { Field, Shell }

view NewProblemScreen() at "/teach/new" in Shell {
  var draft = Draft<Sheet>.blank()

  <title>"New problem"</title>
  <h1>"New problem"</h1>
  <form
    edits={edit @draft}
    key={1}
    on.submit={
      id = await Server.authoring.add(form)
      form.reset()
      router.replace("/teach/{id}")
    }
  >
    <SheetFields sheet={edit @draft} locks={Locks {}}/>
    <drafts.Autosave name="new problem"/>
    <footer>
      <button class="primary">"Save as a draft"</button>
      <button
        type="button"
        on.click={
          form.reset()
          router.push("/teach")
        }
      >
        "Cancel"
      </button>
    </footer>
  </form>
}

view EditProblemScreen(id: Text) at "/teach/{id}/edit" in Shell {
  live written = await Server.authoring.written(id)
  live locks = await Server.authoring.locks(id)
  var draft = Draft.of(@written.sheet)

  <title>"Edit {@written.sheet.title}"</title>
  <h1>"Edit problem"</h1>
  <form
    edits={edit @draft}
    key={id}
    on.submit={
      await Server.authoring.update(id, form)
      router.push("/teach/{id}")
    }
  >
    if @locks.is_started {
      <p class="alert">
        "Students have started this problem, so it stays worth {@written.sheet.points}, and bought hints keep their places. A new price only applies to later buyers. Correcting the answer doesn't change what anyone has banked."
      </p>
    }
    <SheetFields sheet={edit @draft} locks={@locks}/>
    <drafts.Autosave name="problem {id}"/>
    <footer>
      <button class="primary">"Save"</button>
      <button
        type="button"
        on.click={
          form.reset()
          router.push("/teach/{id}")
        }
      >
        "Cancel"
      </button>
    </footer>
  </form>
}

// The points stay editable when they're locked, since a teacher may have typed others just before a
// student started, and then has to put them back.
view SheetFields(edit sheet: Draft<Sheet>, locks: Locks) {
  <div class="card stack">
    <Field label="Title" value={edit @sheet.title} required/>
    <div>
      <label>"Question" <textarea rows="4" value={edit @sheet.question} required></textarea></label>
    </div>
    <div class="numbers">
      <Field label="Answer" placeholder="A whole number" value={edit @sheet.answer} required/>
      <Field label="Points" inputmode="numeric" value={edit @sheet.points} required/>
    </div>
  </div>
  <LadderEditor sheet={edit @sheet} bought={locks.bought}/>
}
