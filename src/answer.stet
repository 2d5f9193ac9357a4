// What an answer can say about a text, and when it can be followed.
import ./grouping { is_grouped_with_only }
import ./page { NamedPage, Object, is_photo }

pub type Answer = photo(Int) | several(photos: List<Int>) | title | no_photo

// The answers for one page, by the index of their text.
pub type Answers = Map<Int, Answer>

pub spec fn Answer.names(self, photo: Int) -> Bool {
  match self {
    :photo(chosen) => chosen == photo
    :several(photos) => photos.has(photo)
    :title | :no_photo => false
  }
}

// An answer only names photos, and can't part a caption from the single photo that it's grouped
// with.
pub spec fn can_follow(objects: [Object], text: Int, answer: Answer) -> Bool {
  (every photo: Int {
    if answer.names(photo) { is_photo(objects, photo) }
  })
    and every photo: Int {
      if is_grouped_with_only(objects, text, photo) { answer == :photo(photo) }
    }
}

pub spec fn can_follow_all(objects: [Object], answers: Answers) -> Bool {
  every text, answer in answers { can_follow(objects, text, answer) }
}

pub spec fn are_answers_for(pages: [NamedPage], answers: [Answers]) -> Bool {
  answers.size == pages.size
    and every at, named in pages { can_follow_all(named.page.objects, answers[at]) }
}
