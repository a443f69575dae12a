(* The sides of a right triangle. Change one, and see how far the checker rewinds. *)
Let a = 3.
Think 1500.  (* This stands for a slow proof. *)
Let b = 4.
Think 1500.
Let c = 5.
