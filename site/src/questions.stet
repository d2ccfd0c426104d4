// What a secretary has proposed about who is in a household, with the buttons to answer it.
import calls
import ../../src/proposals { Question }
import ./words

pub view Questions(heading: Str, shown: List<Question>) {
  if not shown.is_empty() {
    <section id="questions">
      <h2>{heading}</h2>
      <div class="cards roomy">
        for question in shown { <QuestionCard question={question}/> }
      </div>
    </section>
  }
}

view QuestionCard(question: Question) {
  live decision = calls.deciding_on(question)
  live is_joining = question.step is :let_in
  live proposal = if @is_joining { "let {question.name} in" } else { "take {question.name} out" }

  <article class="card stack">
    <hgroup>
      <h3>
        if @is_joining {
          "Let {question.name} into {question.household}?"
        } else {
          "Take {question.name} out of {question.household}?"
        }
      </h3>
      <p>{words.dotted([question.email, "Proposed by {question.proposer}"])}</p>
    </hgroup>
    <div>
      if not question.may_agree {
        "Someone in that household, or another secretary, has to agree."
      } else if @is_joining {
        "They'll be able to read the household's ayni book, and confirm days for it."
      } else {
        "They'll no longer be able to report or confirm a day for the household."
      }
    </div>
    <div class="row">
      if question.may_agree {
        <button
          class="primary"
          aria-label="Agree to {@proposal}"
          on.click={await Server.proposals.agree(@decision.seen)}
        >
          "Agree"
        </button>
      }
      <button
        aria-label="Refuse to {@proposal}"
        on.click={await Server.proposals.refuse(@decision.seen)}
      >
        "Refuse"
      </button>
    </div>
  </article>
}
