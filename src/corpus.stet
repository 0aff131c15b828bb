// Turns text into word numbers, which are cut at sentence ends, and rare and blocked words.
import ./blocklist { Blocked }
import ./marks { Openers }
import ./parts { Draft, Part }
import ./scanners { Scanner }
import ./segments { Segment }
import ./spellings { sentence_end }
import ./vocabulary { Threshold, Vocabulary, Word }
import ./words { Style }

// Counts are u32s, which limits the words, marks and sentence ends to this many in all.
pub const max_tokens = 0xffff_ffff

pub type TooLong {}

// The text ends with a cut, unless it's empty. Every word in it occurs at least `min_count` times.
pub type Corpus {
  pub readonly parts: List<Part>,
  pub readonly vocabulary: Vocabulary,
  pub readonly min_count: Threshold,
}

const max_draft_bytes = 10 << 20

// The text that has been read so far. `size` counts its words, marks and sentence ends.
pub type Builder {
  style: Style = :plain,
  max_size: Size = max_tokens,
  min_draft_bytes: Size,
  drafts: List<Draft> = [],
  size: Size = 0,
  is_in_sentence: Bool = false,
  openers: Openers = Openers.new(),
}

pub fn Builder.new(style: Style = :plain, min_draft_bytes: Size = 256 << 10) -> Builder {
  Builder { style, min_draft_bytes }
}

pub fn Builder.add(edit self, segments: [Segment]) {
  for segment in segments {
    if @style is :as_typed and not @is_in_sentence {
      if @openers.mark_before(segment) is some(mark) { @add_within_limit(mark) }
    }

    @add_within_limit(segment)
  }
}

fn Builder.add_within_limit(edit self, segment: Segment) {
  // A sentence that has begun needs room for its end.
  if @size + segment.layout.size + Int(segment.leaves_sentence_open()) > @max_size {
    fail TooLong {}
  }

  @add_segment(segment)
}

// The end of a text is the end of a sentence, which has the same number for every scanner.
pub fn Builder.end_text(edit self) {
  if @is_in_sentence { @add_segment(Segment.of_one(0, sentence_end)) }
}

fn Builder.add_segment(edit self, segment: Segment) {
  if not (@drafts.last() is some(last) and last.has_room_for(segment)) {
    // Parts grow with the text, so that there are soon enough to keep the cores busy.
    @drafts.push(Draft.new(min(max(@size / 4, @min_draft_bytes), max_draft_bytes)))
  }

  @drafts[@drafts.size - 1].add(segment)
  @size += segment.layout.size
  @is_in_sentence = segment.leaves_sentence_open()
}

// `all_scanners` are those that made the segments, in any order.
pub fn Builder.finish(
  take self,
  take all_scanners: List<Scanner>,
  min_count: Threshold,
  blocked: Blocked,
) -> Corpus {
  (tally, merged) = scanners.merge(all_scanners, @style, @openers)
  (numbered, word_of) = vocabulary.number_words(tally, @style, min_count, blocked)
  words = words_by_scanner(merged, word_of)
  Corpus { parts: parts.encode(take @drafts, words, numbered), vocabulary: numbered, min_count }
}

// Returns each scanner's word for each of its numbers, given the numbers they were `merged` to.
fn words_by_scanner(take merged: List<List<u32>>, take word_of: List<Word>) -> List<List<Word>> {
  merged.parallel_each((_, edit numbers) => {
    for edit number in numbers { number = word_of[number] }
  })

  merged
}
