// The screens for writing a quote and for revising one.
import drafts
import editing { Draft }
import router
import ../../share/proposal { Proposal, proposal_for }
import ../../src/drafting
import ../../src/quotes
import ./editor { Editor }
import ./form_parts { FormButtons, NoteField }
import ./layout { Shell }

view NewQuoteScreen() at "/quotes/new" in Shell {
  live choices = await Server.drafting.choices(none)
  var draft = Draft<Proposal>.blank()

  <title>"New quote"</title>
  <h1>"New quote"</h1>
  <form
    edits={edit @draft}
    key={1}
    on.submit={
      id = await Server.drafting.create(form)
      form.reset()
      router.replace("/quotes/{id}")
    }
  >
    <drafts.Autosave name="quote"/>
    <Editor draft={edit @draft} choices={@choices} limits={none} behind={[]}>
      <FormButtons submit="Save quote" on.cancel={router.push("/")}/>
    </Editor>
  </form>
}

view ReviseScreen(id: Text) at "/quotes/{id}/revise" in Shell {
  live quote = await Server.quotes.one(id)
  live choices = await Server.drafting.choices(id)
  var draft = Draft.of(proposal_for(@quote.offer))

  <title>"Revise {@quote.offer.customer}"</title>
  <hgroup>
    <h1>"Revise {@quote.offer.customer}"</h1>
    <p>"{@quote.reference} · this will be revision {@quote.revision + 1}"</p>
  </hgroup>
  <form
    edits={edit @draft}
    key={id}
    on.submit={
      await Server.drafting.revise(id, form)
      router.replace("/quotes/{id}")
    }
  >
    <drafts.Autosave name="revision"/>
    <Editor draft={edit @draft} choices={@choices} limits={@quote.limits} behind={@quote.behind}>
      <NoteField label="Why it changed"/>
      <FormButtons submit="Save revision" on.cancel={router.push("/quotes/{id}")}/>
    </Editor>
  </form>
}
