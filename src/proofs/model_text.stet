// Why dropping a comment cuts no word short.
part of model_text

// Text that's cut at either end, or just after a space or a tab, keeps its first words whole.
proof fn cut_keeps_words(text: [u8], at: Int) {
  require 0 <= at <= text.size, at == 0 or at == text.size or text[at - 1] is ' ' | '\t'
  claim text[..at].word_list().is_prefix_of(text.word_list())

  start = text.word_start(0)
  if start < at < text.size {
    end = text.word_end(start + 1)
    cut_keeps_words(text[end..], at - end)
  }
}
