// The district's category, and the two averages side by side.
import ./category { Category, Scale, Thresholds }
import ./desk
import ./rain { ExactDepth, Percent }
import ./survey { Survey }
import ./thresholds { ThresholdsDialog }
import ./words

pub view Verdict() {
  var is_editing = false

  <section class="panel verdict" aria-labelledby="verdict-title">
    <header>
      <h2 id="verdict-title">"The district's rain"</h2>
      <button class="small" on.click={@is_editing = true}>"Normal & thresholds"</button>
    </header>
    if desk.survey is some(surveyed) {
      <Figures surveyed={surveyed} scale={desk.sheet.scale}/>
    } else {
      <p class="nothing" role="status">
        "No gauge has reported, so there's no average. That isn't the same as no rain."
      </p>
    }
    if @is_editing { <ThresholdsDialog on.close={@is_editing = false}/> }
  </section>
}

view Figures(surveyed: Survey, scale: Scale) {
  category = scale.judge(surveyed.weighted)

  <p class="banner" data-category={category}>
    <span class="category" role="status">{category.label}</span>
    <span class="against">"against a normal of {scale.normal} mm"</span>
  </p>
  <ExampleNotice count={desk.sheet.example_count()}/>
  <dl>
    <div class="weighted">
      <Figure title="Weighted by area" average={surveyed.weighted} scale={scale}/>
    </div>
    <div class="simple">
      <Figure title="Simple average" average={surveyed.simple} scale={scale}/>
      <dd>"would say {words.verdict(scale, surveyed.simple)}"</dd>
    </div>
  </dl>
  if words.close_call(scale, surveyed.weighted) is some(warning) {
    <p class="close-call">{warning}</p>
  }
  <Ruler surveyed={surveyed} scale={scale}/>
}

view ExampleNotice(count: Int) {
  if count == 0 { return }

  <div class="example-notice">
    <p role="status">
      "{count.with_noun("example reading counts", "example readings count")} in this result."
    </p>
    <button class="small" on.click={desk.remove_examples()}>"Remove the example's readings"</button>
  </div>
}

view Figure(title: Str, average: ExactDepth, scale: Scale) {
  <dt>{title}</dt>
  <dd class="depth">"{average.rounded()}" <small>" mm"</small></dd>
  <dd>"{words.signed(scale.departure(average))} from normal"</dd>
}

// Each category is drawn as wide as the next, so that no choice of thresholds can crowd the labels.
view Ruler(surveyed: Survey, scale: Scale) {
  <div class="ruler" aria-hidden="true">
    <i class="marker weighted" style.left="{position(scale, surveyed.weighted).round_to(1)}%"></i>
    <i class="marker simple" style.left="{position(scale, surveyed.simple).round_to(1)}%"></i>
    for category in Category.all[1..] { <span data-category={category}>{category.label}</span> }
    for i, edge in edges(scale)[1..5] key i {
      <b style.left="{20 * (i + 1)}%">{words.threshold(edge)}</b>
    }
  </div>
}

// The departures at which the ruler's five parts meet. The last category has no end, so it's given
// one.
fn edges(scale: Scale) -> List<Percent> {
  Thresholds { large_deficient, deficient, excess, large_excess } = scale.thresholds
  [-100, -large_deficient, -deficient, excess, large_excess, large_excess + 100]
}

// How far along the ruler an average is, from 0 to 100.
fn position(scale: Scale, average: ExactDepth) -> F64 {
  part = max(Int(scale.judge(average)) - 1, 0)
  (from, to) = (F64(edges(scale)[part]), F64(edges(scale)[part + 1]))
  departure = 100.0 * (average.to_float() / F64(scale.normal) - 1.0)
  20.0 * (F64(part) + ((departure - from) / (to - from)).clamp(0.0, 1.0))
}
