// A fault in an input that stops the job. The reason is worded for the staff who have to mend it.
pub data Refusal { reason: Text }
