import ./helpers { marks_of, rewrapped }

const removed =
  "-        # Renew the lease at the very last moment, since that is cheaper for the server."

const added =
  "+        # Renew the lease when half of it is left, since a loaded builder may be late."

const stripped = """
  @@ -41,4 +41,4 @@ class Worker:
       def renew_at(self):

  {removed}
  {added}
           return when
  """

const reviewed = """
  > @@ -41,2 +41,2 @@ class Worker:
  > {removed}

  Was it ever cheaper?

  > {added}
  >          return when
  """

test "a hunk goes on past an empty line, until all of its lines have come" {
  item = "- This is a list item again, and it is long enough that it has to be"
  text = "{stripped}\n\n{item} wrapped."
  expect rewrapped(text) == "{stripped}\n\n{item}\n  wrapped."
  expect marks_of(text) == "log log item"
}

test "a quoted hunk goes on below a remark" {
  expect rewrapped(reviewed, width: each(72, 30)) == reviewed
  expect marks_of(reviewed) == "log prose log"
}
