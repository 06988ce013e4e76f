// The office's way to try the register with made-up papers, and to be rid of them.
import widgets/dialog
import ../../src/samples

pub view LoadSamples() {
  <div class="empty">
    <h2>"The register is empty"</h2>
    <p>
      "Enter the manuscripts that you have in hand, or look round first with a made-up year of them. You can clear those away afterward."
    </p>
    <button on.click={await Server.samples.load()}>"Load sample papers"</button>
  </div>
}

pub view ClearSamples() {
  <p class="muted">
    "The register has sample papers in it. "
    <button
      class="link"
      on.click={
        detail = "Anything that's been written on them goes too. Real manuscripts stay."
        if await dialog.confirm(
          "Clear the samples?",
          detail: detail,
          accept: "Clear them",
          is_destructive: true,
        ) {
          await Server.samples.clear()
        }
      }
    >
      "Clear the samples"
    </button>
  </p>
}
