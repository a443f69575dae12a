(* Pythagoras. Editing this comment rewinds nothing. *)
Claim a * a + b * b = c * c.
Think 3000.

(* The triangle inequality. Put "Hang." after it to see a restart. *)
Claim c < a + b.
