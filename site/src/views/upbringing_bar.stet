import ../story/outlook { Share }

// The expressions that a child has seen, as a divided bar and in words.
pub view UpbringingBar(shares: [Share]) {
  <div class="bar" aria-hidden="true">
    for share in shares {
      <span class="tone-{share.expression.name}" style.flex-grow="{share.percent}"></span>
    }
  </div>
  <p class="shares">
    for share in shares {
      <span class="tone tone-{share.expression.name}">
        "{share.expression.name} {share.percent}%"
      </span>
    }
  </p>
}
