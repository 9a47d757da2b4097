// The forms that propose to amend or repeal a rule.
import router
import ../../src/motions
import ../../src/rule_page
import ./layout { Shell }
import ./propose_screen { ProposalFooter, WordingFields }

view AmendScreen(id: Text) at "/rules/{id}/amend" in Shell {
  live rule = await Server.rule_page.read(id)

  <title>"Propose an amendment"</title>
  <main class="flow narrow">
    <hgroup>
      <h1>"Propose an amendment"</h1>
      <p>
        "If it passes, “{@rule.wording.title}” ends for good, and these words start as a new rule with one month."
      </p>
    </hgroup>
    <form
      class="card"
      on.submit={
        // allow(unchecked-edit): The words that this starts from can never change.
        await Server.motions.amend(id, form)
        router.push("/rules/{id}")
      }
    >
      <WordingFields start={@rule.wording}/>
      <ProposalFooter on.cancel={router.push("/rules/{id}")}/>
    </form>
  </main>
}

view RepealScreen(id: Text) at "/rules/{id}/repeal" in Shell {
  live rule = await Server.rule_page.read(id)

  <title>"Propose a repeal"</title>
  <main class="flow narrow">
    <hgroup>
      <h1>"Propose a repeal"</h1>
      <p>"If it passes, “{@rule.wording.title}” ends at once, and for good."</p>
    </hgroup>
    <form
      class="card"
      on.submit={
        await Server.motions.repeal(id, form)
        router.push("/rules/{id}")
      }
    >
      <div><label>"Reason (optional)" <textarea name="reason" rows="4"></textarea></label></div>
      <ProposalFooter on.cancel={router.push("/rules/{id}")}/>
    </form>
  </main>
}
