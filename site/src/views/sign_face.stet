import ../rules/sign { Rule, Sign }
import ../words/lettering { lettering }

table paint(rule: Rule) -> Literal {
  :closed           => "closed"
  :no_parking       => "no-parking"
  :game_pass_only   => "game"
  :no_permit_needed => "open"
  :permits_only(_)  => "permits"
  :time_limit(_, _) => "limit"
  :meter(_, _)      => "meter"
}

pub view SignFace(sign: Sign) {
  live words = lettering(sign)

  <span class="face {paint(sign.rule)}" role="img" aria-label={@words.read_aloud()}>
    if sign.rule == :no_parking { <span class="barred">"P"</span> }
    <span class="heading">{@words.heading}</span>
    if not @words.permits.is_empty() {
      <span class="badges">
        for permit in @words.permits { <b class="permit-{permit.name}">{permit.letter}</b> }
      </span>
    }
    for line in @words.when { <span class="when">{line}</span> }
    if not @words.small_print.is_empty() {
      <span class="small-print">
        for line in @words.small_print { <span>{line}</span> }
      </span>
    }
  </span>
}
