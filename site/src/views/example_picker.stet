import ../examples { Example }
import ../state/commands

table description_of(example: Example) -> Str {
  :fiddleheads => "One slow spiral, inside a ring."
  :peacock     => "A long blot, two circles and eight dots."
  :lace        => "A fine wave, drawn around the bud's edge."
}

// The thumbnails come from scripts/draw-examples.sh.
pub view ExamplePicker() {
  <section>
    <h2>"Or watch a finished one open"</h2>
    for example in Example.all {
      <button class="plain" aria-label={example.label} on.click={commands.run(:watch(example))}>
        <img src="/examples/{example.name}.png" alt=""/>
        <span><strong>{example.label}</strong><small>{description_of(example)}</small></span>
      </button>
    }
  </section>
}
