// Why something that was pasted or typed can't be used, in a sentence for the engineer.
pub data Problem { sentence: Text }
