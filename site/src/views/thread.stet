// A feature's trail, as portraits strung on a red thread.
import ../drawing/sitter { Sitter, sitter_on }
import ../looking { Following }
import ../reading
import ../story/kin { names_of }
import ../tracing
import ./picture { Cameo }

pub view Thread(who: Sitter, following: Following) {
  live others = following.sharers.filter(id => not following.steps.any(step => step.person == id))

  fn see_where_it_went() {
    tracing.choose(who.id, following.feature)
    tracing.open()
  }

  <h3 class="ruled">"Following {who.name()}’s {following.feature.label()}"</h3>
  <ol class="thread" key={(who.id, following.feature)}>
    for i, step in following.steps key (i, step.person) {
      then = sitter_on(reading.book, step.page, step.person) else continue
      name = reading.name(step.person)
      <li style.animation-delay="{i * 160}ms" data-name={name}>
        <Cameo who={then} lit={following.feature}/>
        <div>
          <strong><bdi>{name}</bdi> " at {then.portrait.age}, in {then.year()}"</strong>
          <p>{step.note}</p>
        </div>
      </li>
    }
  </ol>
  if not @others.is_empty() {
    <p class="aside others">
      "In this photograph, the same thread also reaches {names_of(reading.book, reading.number, @others)}."
    </p>
  }
  <button class="small" on.click={see_where_it_went()}>"See where it went"</button>
}
