// What a visitor sees, at any address that needs an account.
import icons { Icon }
import ./sign_in { SignInForm }

pub view Welcome() {
  <main class="welcome">
    <div class="stack">
      <p class="eyebrow"><Icon name={icons.book_search}/>"The village history inquiry desk"</p>
      <h1>"Nothing Found " <em>"So Far"</em></h1>
      <p class="lede">
        "Wondering about a house, a trade or something that happened here? Write to the historical society."
      </p>
      <ol class="steps">
        <li><strong>"You ask."</strong> " Give us a subject and a span of years."</li>
        <li>
          <strong>"We search."</strong>
          " You can see each ledger, register and minute book that our volunteers check."
        </li>
        <li>
          <strong>"We remember."</strong>
          " If nothing turns up, your question comes back to our desk when a promising source arrives."
        </li>
      </ol>
    </div>
    <SignInForm/>
  </main>
}
