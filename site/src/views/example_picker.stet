import ../examples { Example }
import ../state/commands

var pictures = Map<Example, File>()

// These take a moment to work out, so the page appears first.
task draw_pictures {
  for example in Example.all {
    await sleep(30ms)
    @pictures[example] = commands.picture_file(example.made())
  }
}

pub view ExamplePicker() {
  <section>
    <h2>"Or watch a finished one open"</h2>
    <div class="choices">
      for example in Example.all {
        <button class="plain" on.click={commands.run(:watch(example))}>
          <span class="water">
            if @pictures.get(example) is some(picture) { <img file={picture} alt=""/> }
          </span>
          {example.label}
        </button>
      }
    </div>
  </section>
}
