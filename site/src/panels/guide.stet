// What the smith is saying, and the lessons to choose from.
import ../session
import ../teaching/advice
import ../teaching/lessons { Lesson }

pub view Guide() {
  <section class="guide">
    if session.teacher is some(teacher) {
      <small class="muted">
        "The smith is showing you. Drag the chisel, or pick a station, to take over."
      </small>
      <p class="speech">{teacher.stage().words}</p>
    } else {
      <small class="muted">"You have the tongs. Pick a lesson below to watch the smith."</small>
      <p class="speech">{advice.next_step(session.shop)}</p>
    }
    <div class="row lessons" role="group" aria-label="Lessons">
      for lesson in Lesson.all {
        <button
          class="small"
          aria-pressed={session.teacher?.lesson == lesson}
          on.click={session.watch(lesson)}
        >
          {lesson.title}
        </button>
      }
    </div>
  </section>
}
