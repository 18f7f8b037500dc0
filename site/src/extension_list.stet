// A set's extensions, with the forms for giving and changing one.
import calls
import editing { Draft }
import fields
import icons { Icon }
import locale
import extra/data_table
import widgets/dialog
import widgets/menus
import ../../src/extensions { Extension }
import ../../src/homework { Minute }
import ../../src/people { Person }
import ../../src/sets { Planned }
import ./layout { Field }
import ./names { NameAndEmail }
import ./schedules { ZoneNote }

data Row { name: Text, email: Text, until: Minute, student_id: Text }
Row is fields.Fields

pub view ExtensionList(set: Planned, given: List<Extension>, everyone: List<Person>) {
  var changing: Text? = none
  live rows = rows_for(given, everyone)
  live columns = [
    data_table.column("name", "Student", also_shows: ["email"]),
    data_table.column("until", "Until"),
    data_table.actions_column("Actions"),
  ]
  live table = data_table.table(@rows, row => row.student_id, @columns, default_sort: "name")

  // Otherwise the dialog would come back if that student were given another extension.
  task forget_removed {
    restart on given

    if not given.any(it => it.student_id == @changing) { @changing = none }
  }

  <data_table.Table table={@table} label="Extensions" empty="Nobody has an extension.">
    view cell(row, field) {
      match field {
        "name" => <NameAndEmail name={row.name} email={row.email}/>
        "until" => <div class="lines">
          {schedules.when(row.until)}
          if row.until <= set.plan.due {
            <small>"No effect, since it isn't after the due time"</small>
          }
        </div>
        else => <Actions
          row={row}
          extension={extension_in(set, row)}
          on.change={@changing = row.student_id}
        />
      }
    }
  </data_table.Table>
  <data_table.Footer table={@table}/>
  if @rows.first_where(row => row.student_id == @changing) is some(row) {
    <ChangeDialog name={row.name} extension={extension_in(set, row)} on.close={@changing = none}/>
  }
}

fn rows_for(given: [Extension], everyone: [Person]) -> List<Row> {
  times = Map.of(given, it => (it.student_id, it.until))
  everyone.filter_map(person => {
    Row {
      name: person.name,
      email: person.email,
      until: try times.get(person.id),
      student_id: person.id,
    }
  })
}

fn extension_in(set: Planned, row: Row) -> Extension {
  Extension { set_id: set.id, student_id: row.student_id, until: row.until }
}

view Actions(row: Row, extension: Extension, on.change) {
  live decision = calls.deciding_on(extension)

  fn remove() {
    question = "Remove {row.name}'s extension?"
    if await dialog.confirm(question, accept: "Remove it", is_destructive: true) {
      await Server.extensions.remove(@decision.seen)
    }
  }

  <menus.Menu class="ghost icon small" aria-label="Extension for {row.email}">
    view label() { <Icon name={icons.ellipsis}/> }
    <menus.MenuItem on.click={on.change()}>"Change"</menus.MenuItem>
    <menus.MenuItem on.click={await remove()}>"Remove"</menus.MenuItem>
  </menus.Menu>
}

view ChangeDialog(name: Text, extension: Extension, on.close) {
  var draft = Draft.of(extension.until)

  <dialog.Dialog aria-label="Change an extension" on.close={on.close()}>
    <form
      edits={edit @draft}
      key={extension.student_id}
      on.submit={
        await Server.extensions.update(extension.set_id, extension.student_id, form)
        await on.close()
      }
    >
      <h2>"Change {name}'s extension"</h2>
      <Field label="New time" type="datetime-local" value={edit @draft} required/>
      <ZoneNote/>
      <footer>
        <button class="primary">"Change it"</button>
        <button type="button" on.click={on.close()}>"Cancel"</button>
      </footer>
    </form>
  </dialog.Dialog>
}

pub view NewExtensionForm(set_id: Text, everyone: List<Person>) {
  <form
    class="card"
    on.submit={
      await Server.extensions.give(set_id, form)
      form.reset()
    }
  >
    <h2>"Give one student longer"</h2>
    <div>
      <label>
        "Who"
        <select name="student_id" required>
          <option value="">"Choose a student"</option>
          for student in students(everyone) {
            <option value={student.id}>"{student.name} ({student.email})"</option>
          }
        </select>
      </label>
    </div>
    <Field label="Until when" name="until" type="datetime-local" required/>
    <small class="muted">"It has to be after the due time. No other student is told."</small>
    <footer><button>"Give extension"</button></footer>
  </form>
}

fn students(everyone: [Person]) -> List<Person> {
  var found = everyone.filter(person => person.role is :student)
  locale.sort_by(edit found, person => person.name)
  found
}
