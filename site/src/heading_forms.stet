// The office's forms for a manuscript's title and authors.
import router
import widgets/combobox { Option }
import ../../src/manuscripts { Heading }
import ../../src/sheet { ShownHeading }
import ../../src/writing { Why }
import ./form_parts { Buttons, FormDialog, NoteField, ReasonField, WhenFields }
import ./layout { Field }
import ./people_fields { PeopleField }

pub view EnterForm(on.close) {
  <FormDialog title="Enter a manuscript" on.close={on.close()}>
    <form
      on.submit={
        number = await Server.manuscripts.enter(form)
        router.push("/manuscripts/{number}")
      }
    >
      <HeadingFields shown={ShownHeading {}}/>
      <WhenFields question="It arrived before today" label="Day it arrived"/>
      <NoteField/>
      <Buttons action_label="Open its slip" on.close={on.close()}/>
    </form>
  </FormDialog>
}

pub view AmendForm(shown: ShownHeading, on.amend: (Heading, Why), on.close) {
  fn entered(heading: Heading, why: Why) -> (Heading, Why) { (heading, why) }

  <FormDialog title="Change the title or authors" on.close={on.close()}>
    // allow(unchecked-edit): it's sent with the slip's edition, and refused if that has changed.
    <form on.submit={await on.amend(entered(form))}>
      <HeadingFields shown={shown}/>
      <ReasonField reasons={[:authors_request, :mistyped, :wrong_person, :other]}/>
      <NoteField/>
      <Buttons action_label="Save the change" on.close={on.close()}/>
    </form>
  </FormDialog>
}

view HeadingFields(shown: ShownHeading) {
  live authors = shown.authors.map(author => Option { value: author.id, label: author.name })

  <Field label="Title" name="title" value={shown.title} required/>

  // If someone else changes the authors, the field starts again from theirs.
  <PeopleField
    label="Authors"
    name="author_ids"
    initial={@authors}
    key={shown.authors.map(author => copy author.id).join(" ")}
  />
  <small class="muted">
    "Nobody who is listed here can ever see this paper's reviewers. That includes you, and it lasts after they're taken off."
  </small>
  <Field label="Co-authors who have no account" name="co_authors" value={shown.co_authors}/>
}
