// An author enters their own paper.
import router
import ../../src/manuscripts
import ./layout { Field, Shell }

view SubmitScreen() at "/submit" in Shell {
  <title>"Submit a paper"</title>
  <hgroup>
    <h1>"Submit a paper"</h1>
    <p>
      "This opens its routing slip, with you as its author, and puts it on the office's desk. Send the paper itself as the journal asks."
    </p>
  </hgroup>
  <form
    class="card form-card"
    on.submit={
      number = await Server.manuscripts.submit(form)
      router.push("/manuscripts/{number}")
    }
  >
    <Field label="Title" name="title" required autofocus/>
    <Field label="Co-authors, if any" name="co_authors"/>
    <footer><button class="primary">"Submit"</button></footer>
  </form>
}
