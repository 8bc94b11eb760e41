// What the page calls each thing that can become of the paper.
import ../rules/ledger { Fate }

pub table title(fate: Fate) -> Str {
  :on_wall           => "On the wall"
  :cut_away          => "Cut away"
  :trim              => "Trim"
  :waste(:spoiled)   => "Spoiled"
  :waste(:lead_in)   => "Finding the pattern"
  :waste(:matching)  => "Matching"
  :waste(:short_end) => "Roll ends"
  :waste(:spare)     => "Spare"
}

// What style.css knows it by.
pub table name(fate: Fate) -> Literal {
  :on_wall      => "on_wall"
  :cut_away     => "cut_away"
  :trim         => "trim"
  :waste(cause) => cause.name
}

pub view Key(fate: Fate) {
  <span><span class="swatch fate-{name(fate)}"></span>" {title(fate)}"</span>
}
