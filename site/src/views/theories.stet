// The ways that a guest's theories are shown.
import icons { Icon }
import ../rules/guests { Guest, Theory }
import ../rules/mind { Mind }
import ../rules/recap { Takeaway }

pub fn theory_name(guest: Guest, theory: Theory) -> Str {
  match theory {
    :actor => "Actor"
    :neighbor => "Neighbor"
    :hunch => guest.hunch
    :bear => "Bear"
  }
}

table theory_icon(guest: Guest, theory: Theory) -> icons.Drawing {
  _        | :actor    => icons.drama
  _        | :neighbor => icons.house
  _        | :bear     => icons.paw_print
  :odile   | :hunch    => icons.newspaper
  :pruitt  | :hunch    => icons.venetian_mask
  :bea     | :hunch    => icons.bot
  :gary    | :hunch    => icons.briefcase
  :imani   | :hunch    => icons.users
  :lou     | :hunch    => icons.chef_hat
  :wendell | :hunch    => icons.footprints
}

// A disc's area follows its theory's share of the points. One with no points is still a speck.
fn disc_width(mind: Mind, theory: Theory) -> F64 {
  share = F64(mind.points(theory)) / F64(Theory.all.sum(other => mind.points(other)))
  max(0.5, 3.5 * share.sqrt())
}

pub view Bubble(mind: Mind) {
  live leader = mind.leading_theory()

  <span class="bubble {@leader.name}">
    <span class="discs">
      for theory in Theory.all {
        <span class="disc {theory.name}" style.width="{disc_width(mind, theory).round_to(2)}em">
          <Icon name={theory_icon(mind.guest, theory)}/>
        </span>
      }
    </span>
    <strong key={@leader}>
      if @leader == :bear { "A real bear!" } else { "{theory_name(mind.guest, @leader)}?" }
    </strong>
  </span>
}

pub view Bars(mind: Mind) {
  live most = mind.points(mind.leading_theory())

  <dl class="bars" aria-label="{mind.guest.called}’s theories">
    for theory in Theory.all {
      <div class={theory.name}>
        <dt><Icon name={theory_icon(mind.guest, theory)}/>{theory_name(mind.guest, theory)}</dt>
        <dd>
          <span class="bar" style.width="{88 * mind.points(theory) / @most}%"></span>
          "{mind.points(theory)}"
        </dd>
      </div>
    }
  </dl>
}

// A chip for each theory that some news added points to.
pub view Gains(takeaway: Takeaway) {
  <span class="gains">
    for theory in Theory.all if takeaway.gain(theory) > 0 {
      <span class="gain {theory.name}">
        "{theory_name(takeaway.guest, theory)} +{takeaway.gain(theory)}"
      </span>
    }
  </span>
}
