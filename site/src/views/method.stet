// Says how the figures are worked out, and how far to trust them.
import ../rules/chain { guess_weight }
import ../rules/plan { most_before }

pub view Method() {
  <section>
    <h2>"How it works"</h2>
    <div class="columns">
      <div class="stack">
        <h3>"It learns your game"</h3>
        <p class="muted">
          "Each shot ends where the next begins. From those links, the page works out the strokes that you usually need from every situation. "
          "A starting guess counts as {guess_weight.to_fixed(0)} shots in each, until your own outweigh it. "
          "Once you've finished a hole, the guesses are scaled to fit your scores."
        </p>
      </div>
      <div class="stack">
        <h3>"It replays your rounds"</h3>
        <p class="muted">
          "Some of your misses are swapped for your own good shots from the same situation, and everything that follows is worked out again. "
          "It can't know which part you'd find easiest to improve."
        </p>
      </div>
      <div class="stack">
        <h3>"It doesn't invent scores"</h3>
        <p class="muted">
          "A hole that you picked up on has no score. If its last shot drew a penalty, that counts as if you had to play it again. Otherwise it's left out, since nobody knows where it ended. The shots before it still count. "
          "Your usual 18 holes is your true average over the chosen rounds if you've finished every hole that you started in them, and an estimate if you haven't."
        </p>
      </div>
      <div class="stack">
        <h3>"It goes by the rounds you choose"</h3>
        <p class="muted">
          "Old rounds can hide a change in your game. Choose recent ones, and Practice, Situations and every scorecard's gains learn from those alone. "
          "The others stay in your diary, and Progress and your plans ignore the choice."
        </p>
      </div>
      <div class="stack">
        <h3>"It follows up your plans"</h3>
        <p class="muted">
          "Start a plan, and Progress compares your rounds during it with up to {most_before} before it. "
          "You've named one part of the game, so it needs less evidence than the charts do. One press there shows what to practice next."
        </p>
      </div>
    </div>
  </section>
}
