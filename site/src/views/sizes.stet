// Shows some text, and keeps each size in it, such as 15 × 15, on one line.
pub view Unbroken(text: Str) {
  for i, word in text.replace(" × ", "×").split(' ').list() key i {
    if i > 0 { " " }
    if word.contains("×") { <span class="size">{word.replace("×", " × ")}</span> } else { "{word}" }
  }
}
