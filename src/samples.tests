// Texts for the tests of several modules.
import ./corpus { Builder, Corpus }
import ./vocabulary { Threshold }

pub fn corpus_of(text: Str, min_count: Threshold = 1) -> Corpus {
  var builder = Builder.new(:is_space)
  builder.add(text)
  builder.end_text()
  builder.finish(min_count)
}
