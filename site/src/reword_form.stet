// The form in which an asker changes a part's title and brief.
import editing { Draft }
import ../../src/parts { Details }
import ./form_dialog { FormButtons, FormDialog }
import ./layout { Field }

pub view RewordDialog(details: Details, on.close) {
  var draft = Draft.of(details.wording)
  live place = details.version.place

  <FormDialog title="Edit title and brief" on.close={on.close()}>
    <form
      edits={edit @draft}
      key={@place.number}
      on.submit={
        await Server.parts.reword(@place, form)
        await on.close()
      }
    >
      <Field label="Title" value={edit @draft.title} required/>
      <div><label>"Brief" <textarea value={edit @draft.brief}></textarea></label></div>
      <FormButtons label="Save" on.cancel={on.close()}/>
    </form>
  </FormDialog>
}
