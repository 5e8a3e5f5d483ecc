pub fn answer_text(question: Question, take recording: Recording) -> Text {
  var written = List<u8>()
  answer(question, recording, bytes => written.extend(bytes))
  written.utf8_lossy()
}
