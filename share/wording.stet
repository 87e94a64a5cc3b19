// What a term says. A form shows the message that follows each `where`.

pub type Title = Text
  where not it.is_blank() and it.char_count() <= 100, "Enter a title of up to 100 characters."

pub type Clause = Text
  where not it.is_blank() and it.char_count() <= 4_000, "Write the term in up to 4,000 characters."

pub table Topic | title: Str {
  loans         | "Loans"
  fees          | "Fees"
  holds         | "Holds"
  delivery      | "Delivery"
  access        | "Access"
  other         | "Other"
}

pub data Wording { title: Title, topic: Topic = :loans, text: Clause }

// What a director adds to a decision, such as the minute of their board's vote.
pub type Note = Text where it.char_count() <= 300, "Keep the note to 300 characters."
