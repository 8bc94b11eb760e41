// What the page calls each thing that can become of the paper.
import ../rules/ledger { Fate }
import ../rules/stretches { Waste }

pub table title(fate: Fate) -> Str {
  :on_wall   => "On the wall"
  :cut_away  => "Cut away"
  :trim      => "Trim"
  :spoiled   => "Spoiled"
  :lead_in   => "Finding the pattern"
  :matching  => "Matching"
  :short_end => "Roll ends"
  :spare     => "Spare"
}

pub table of(waste: Waste) -> Fate {
  :spoiled   => :spoiled
  :lead_in   => :lead_in
  :matching  => :matching
  :short_end => :short_end
  :spare     => :spare
}

pub view Key(fate: Fate) {
  <span><span class="swatch fate-{fate.name}"></span>" {title(fate)}"</span>
}
