// The handout before it's drawn: its books in their columns, their ribbons, and the lesson.
import ./charts { Chart }
import ./lesson { Lesson }
import ./ribbons { Ribbon }
import ./story { Book }

// `books` and the chart's columns are in the same order.
pub data Handout {
  title: Text,
  books: List<Book>,
  ribbons: List<Ribbon>,
  lesson: Lesson,
  chart: Chart,
}
