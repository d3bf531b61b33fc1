// Why an edit or a file is refused, in a sentence for the person who made the mistake.
pub data Problem { message: Text }
