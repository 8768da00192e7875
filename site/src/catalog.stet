pub table Subject | label: Str {
  exams           | "Exam papers"
  health          | "Health & herds"
  science         | "Science"
  languages       | "Languages"
  stories         | "Stories"
}

// A book travels as several parts, which may go on different vehicles.
pub table Book   | title: Str               | subject: Subject | parts: Int {
  maths_papers   | "Past Papers in Maths"   | :exams           | 3
  physics_papers | "Past Papers in Physics" | :exams           | 4
  entrance_exam  | "The Entrance Exam"      | :exams           | 6
  essays         | "Writing an Essay"       | :exams           | 2
  olympiad       | "Olympiad Problems"      | :exams           | 5
  history_papers | "History Revision"       | :exams           | 4
  first_aid      | "First Aid in the Cold"  | :health          | 3
  dzud           | "Herds in a Dzud"        | :health          | 5
  lambing        | "The Lambing Season"     | :health          | 4
  clean_water    | "Clean Water"            | :health          | 2
  horses         | "The Horse Doctor"       | :health          | 7
  pasture        | "Plants of the Pasture"  | :health          | 6
  dinosaurs      | "Dinosaurs of the Gobi"  | :science         | 8
  stars          | "Stars over the Steppe"  | :science         | 6
  solar          | "Mending a Solar Panel"  | :science         | 3
  leopard        | "Tracking Snow Leopards" | :science         | 7
  chemistry      | "Kitchen Chemistry"      | :science         | 4
  atlas          | "School Atlas"           | :science         | 8
  script         | "Mongol Script"          | :languages       | 5
  english        | "First Steps in English" | :languages       | 6
  russian        | "A Russian Reader"       | :languages       | 4
  korean         | "Everyday Korean"        | :languages       | 5
  dictionary     | "Picture Dictionary"     | :languages       | 8
  proverbs       | "Riddles and Proverbs"   | :languages       | 2
  secret_history | "The Secret History"     | :stories         | 6
  jangar         | "The Epic of Jangar"     | :stories         | 7
  native_land    | "My Native Land"         | :stories         | 2
  tamir          | "The Clear Tamir"        | :stories         | 5
  fiddle         | "The Horsehead Fiddle"   | :stories         | 3
  geser          | "Tales of Geser"         | :stories         | 4
}

claim every book: Book { book.parts >= 1 }
