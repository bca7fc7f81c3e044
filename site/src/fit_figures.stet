// The three figures by which alphabets are compared.
import ../../share/alphabet { Choice }
import ../../share/fit { sound_fit, word_fit }
import ../../share/look_alikes { count_pairs, look_alikes }
import ../../share/tally { Results, Share }

pub view FitFigures(choices: [Choice], found: Results) {
  live pairs = count_pairs(look_alikes(choices, found.test_words()))

  <dl class="figures">
    <Figure title="Sounds as people wrote them" share={sound_fit(choices, found)}/>
    <Figure title="Words as people wrote them" share={word_fit(choices, found)}/>
    <div>
      <dt>"Words that look alike"</dt>
      <dd class={if @pairs == 0 { "success" } else { "danger" }}>
        if @pairs == 0 { "None" } else { "{@pairs.with_noun("pair", "pairs")}" }
      </dd>
    </div>
  </dl>
}

// A phone has no room for the figures beside the letters that are being changed.
pub view FitInBrief(choices: [Choice], found: Results) {
  live pairs = count_pairs(look_alikes(choices, found.test_words()))

  <p class="narrow-only brief">
    "{sound_fit(choices, found).percent()}% fit, {@pairs.with_noun("pair", "pairs")} alike"
  </p>
}

view Figure(title: Str, share: Share) {
  <div>
    <dt>{title}</dt>
    <dd>
      <small>"{share.part.with_commas()} of {share.whole.with_commas()} "</small>
      "{share.percent()}%"
      <progress aria-hidden="true" value={share.percent()} max="100"></progress>
    </dd>
  </div>
}
