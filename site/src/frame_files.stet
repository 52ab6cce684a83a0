// A frame can be saved as a file, to keep it or to take it to another browser.
import browser
import json
import widgets/dialog
import widgets/toasts
import ./rules/frame { Frame }
import ./rules/samples
import ./workshop

pub fn download() {
  Files.download(File([json.encode(workshop.whole_frame)], "frame.layup.json"))
}

pub action open(file: File) {
  queue if running

  if await Files.read_text(file) is some(text) and Frame.from_file(text) is some(opened) {
    await replace_if_sure(opened, "Open this frame?")
  } else {
    toasts.show("That isn't a frame that was saved from this page.", kind: :error)
  }
}

pub action restore_samples() {
  skip if running

  await replace_if_sure(samples.starting_frame, "Go back to the samples?")
}

fn replace_if_sure(replacement: Frame, question: Str) {
  detail = "All the tubes and materials that are here now will be replaced."
  if await dialog.confirm(question, detail: detail, accept: "Replace", is_destructive: true) {
    workshop.replace_frame(replacement)
  }
}
