// The household's standing rules: those in force, those to sign, and those on their way.
import locale
import ../../src/pairing { Home }
import ../../src/standing_rules { Fate, Forming, MyTerms, PastRule, Rule }
import ./category_icon { CategoryIcon }
import ./rule_card { RuleCard }
import ./shell { Shell }
import ./words { terms_text, who }

view RulesScreen() at "/rules" in Shell {
  live home = await Server.pairing.home()
  live book = await Server.standing_rules.list()
  live unsigned = @book.to_sign + @book.waiting_for_partner

  <title>"Standing rules"</title>
  <hgroup>
    <h1>"Standing rules"</h1>
    <p>
      "A rule saves you from agreeing on the same thing again. It never shares a private purchase."
    </p>
  </hgroup>
  <div class="with-aside">
    <div class="stack">
      if not @unsigned.is_empty() {
        <Cards id="suggested" title="Suggested" home={@home} rules={@unsigned}/>
      }
      if @book.in_force.is_empty() {
        <p class="empty">
          "No rule is in force. When you keep agreeing on one split for a category, we'll suggest a rule for you both to sign."
        </p>
      } else {
        <Cards id="in-force" title="In force" home={@home} rules={@book.in_force}/>
      }
    </div>
    <aside class="stack">
      if not @book.forming.is_empty() { <OnTheWay home={@home} habits={@book.forming}/> }
      if not @book.past.is_empty() { <SetAside home={@home} rules={@book.past}/> }
    </aside>
  </div>
}

view Cards(title: Str, home: Home, rules: List<Rule>, ...div) {
  <div class="stack" ...>
    <h2>{title}</h2>
    for rule in rules key rule.terms.category { <RuleCard home={home} rule={rule}/> }
  </div>
}

view OnTheWay(home: Home, habits: List<Forming>) {
  <div>
    <h2>"Becoming a habit"</h2>
    <ul class="list">
      for habit in habits key habit.terms.category {
        <TermsRow home={home} terms={habit.terms}>
          "{habit.missing.with_noun("more agreement", "more agreements")} to go"
        </TermsRow>
      }
    </ul>
  </div>
}

view SetAside(home: Home, rules: List<PastRule>) {
  <div>
    <h2>"Set aside"</h2>
    <ul class="list">
      for i, rule in rules.reversed() key i {
        <TermsRow home={home} terms={rule.terms}>
          "{who(home, rule.is_ended_by_me)} {verb(rule.fate)} on {locale.moment_date(rule.ended_at)}"
        </TermsRow>
      }
    </ul>
  </div>
}

table verb(fate: Fate) -> Str {
  :declined  => "declined it"
  :withdrawn => "withdrew"
  :ended     => "ended it"
}

view TermsRow(home: Home, terms: MyTerms, children: view()) {
  <li class="titled">
    <CategoryIcon category={terms.category}/>
    <div><p>{terms_text(home, terms)}</p><small>children()</small></div>
  </li>
}
