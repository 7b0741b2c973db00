// These tests run the real main on a simulated machine.
import server/scenarios { becomes_true, run_command, start_command }

fn with_game(scene: fn()) { scenarios.run(main, autostart: false, scene) }

test "each question is printed before its answer is read" with scenarios {
  with_game(() => {
    game = start_command("", has_terminal: true)
    expect becomes_true(1s, () => game.terminal_output().contains("Why is there a giant lobster?"))
    game.type_text("people like big things\n")
    expect becomes_true(1s, () => game.terminal_output().contains("do people like big things?"))
    game.type_text("quit\n")
    expect game.wait_for_exit(1s) == 0
  })
}

test "long lines are wrapped" with scenarios {
  with_game(() => {
    ride = run_command("", input: "people like {"very ".repeat(40)}big things\n")
    expect ride.stdout.count("very") >= 40 and ride.stdout.lines().all(row => row.size <= 78)
  })
}

const readme: [u8] = embed "../README.md"

test "the ride in README.md runs as shown" with scenarios {
  rows = (readme.utf8() else panic("it's text")).lines()
  start = rows.find("    WHY IS THERE A LOBSTER") else panic("it has a whole ride")
  var typed = "", printed = ""
  for row in rows[start..] {
    if not row.is_empty() and not row.starts_with("    ") { break }
    if row.strip_prefix("    > ") is some(line) {
      typed.add("{line}\n")
    } else {
      printed.add("{row.trim_prefix("    ")}\n")
    }
  }

  with_game(() => {
    expect run_command("", input: typed).stdout == printed.trim_suffix("\n")
  })
}

const departure = """
  WHY IS THERE A LOBSTER

  Grandma is waiting at the giant lobster, forty miles up the coast.
  You are driving. Winnie is five, and has just seen the billboard.

  (Answer in short sentences. Type "help" for more.)

  -- LOBSTER 40 MILES --
  Winnie: Why is there a giant lobster?
  """

const destination = """
  -- THE LOBSTER --
  (It is thirty-five feet long and very red. Grandma is waiting under the left
    claw. Winnie climbs onto a picnic table.)
  """

// Compares all that a ride prints. `road` is what follows her first question.
fn expect_ride(input: Str, road: Str, speech: Str) {
  with_game(() => {
    ride = run_command("", input: input)
    expect ride.stdout == "{departure}\n{road}\n\n{destination}\n\n{speech}\n"
    expect ride.exit_code == 0
  })
}

// --- The ride ---

test "a whole ride passes four sights, and gets to the universe" with scenarios {
  input = """
    the town wanted tourists
    tourists have money
    people work hard
    no
    cows are lazy
    grass is free
    red things are lucky
    yes
    birds are greedy
    fries are tasty
    salt is good
    yes
    old things are quiet

    I don't know
    yes
    the paint was cheap
    something exploded
    it was hot
    I don't know
    this is never read

    """
  road = """

    -- LOBSTER 38 MILES --
    Winnie: Huh. Why did the town want tourists?

    -- LOBSTER 36 MILES --
    Winnie: Okay, but WHY do tourists have money?

    -- LOBSTER 34 MILES --
    (A cow watches you go by.)
    Winnie: COW! You said people work hard. What about that cow? Does that cow
      work hard?
    Winnie: Hm.

    -- LOBSTER 32 MILES --
    Winnie: But why doesn't that cow work hard?

    -- LOBSTER 30 MILES --
    Winnie: You still didn't say. Why do people work hard?

    -- LOBSTER 28 MILES --
    Winnie: Huh. Why is grass free?

    -- LOBSTER 26 MILES --
    (A red truck roars past.)
    Winnie: TRUCK! You said red things are lucky. And that truck is red. So is
      that truck lucky?
    Winnie: I KNEW it.

    -- LOBSTER 24 MILES --
    Winnie: Oh. Why are red things lucky?

    -- LOBSTER 22 MILES --
    Winnie: But why are birds greedy?

    -- LOBSTER 20 MILES --
    Winnie: Why are fries tasty?

    -- LOBSTER 18 MILES --
    (A seagull flaps alongside, holding a french fry.)
    Winnie: SEAGULL! You said birds are greedy. And that seagull is a bird. So
      is that seagull greedy?
    Winnie: I'm good at this.

    -- LOBSTER 16 MILES --
    Winnie: Wait, go back. Why is salt good?

    -- LOBSTER 14 MILES --
    Winnie: Oh. Why are old things quiet?
    (You watch the road. You can feel her waiting.)

    -- LOBSTER 12 MILES --
    Winnie: But why are old things quiet?
    Winnie: But you're a GROWN-UP.

    -- LOBSTER 10 MILES --
    (A farmer waves from a tractor.)
    Winnie: FARMER! You said old things are quiet. And that farmer is old. So is
      that farmer quiet?
    Winnie: I'm telling Grandma.

    -- LOBSTER 8 MILES --
    Winnie: Wait, go back. Why are cows lazy?

    -- LOBSTER 6 MILES --
    Winnie: Hey. Why is there a universe?

    -- LOBSTER 4 MILES --
    Winnie: Oh. Why did something explode?

    -- LOBSTER 2 MILES --
    Winnie: You still didn't say. Why was the paint cheap?
    Winnie: But you're a GROWN-UP.

    (Two antennae rise over the trees.)
    """
  speech = """
    Winnie: Sit down, Grandma. I'm going to explain the whole universe.

    [mile 4] In the beginning, something was hot, so something exploded.
    [mile 6] And so there is a universe.
    [mile 12] Meanwhile, old things are quiet, and even grown-ups don't know why.
    [mile 16] So salt is good.
    [mile 20] And so fries are tasty.
    [mile 22] Which is why birds are greedy.
    [mile 24] So red things are lucky.
    [mile 28] And so grass is free.
    [mile 30] Which is why people work hard.
    [mile 2] Also, the paint was cheap, and even grown-ups don't know why.
    [mile 8] And so cows are lazy.
    [mile 34] Meanwhile, people work hard, but that cow doesn't work hard. I
      asked.
    [mile 32] That's because cows are lazy.
    [mile 26] Now, red things are lucky, so that truck is lucky. I asked.
    [mile 18] Meanwhile, birds are greedy, so that seagull is greedy. I asked.
    [mile 10] Also, old things are quiet, so that farmer is quiet. I asked.
    [mile 36] Now, people work hard, so tourists have money.
    [mile 38] Which is why the town wanted tourists.
    [mile 40] And THAT, Grandma, is why there is a giant lobster.

    Grandma: My goodness. I had no idea.
    (Winnie climbs down, and takes your hand, and thinks.)
    Winnie: But why was something hot?
    (It is forty miles home.)
    """
  expect_ride(input, road, speech)
}

test "she sleeps once I've closed all her questions" with scenarios {
  input = """
    I said so
    when you're older
    ask Grandma
    just because
    no idea
    I said so
    when you're older
    ask Grandma
    just because
    no idea
    no reason

    """
  road = """
    Winnie: Wow. I didn't know you were in charge of that.

    -- LOBSTER 38 MILES --
    Winnie: I have a new question. Why is the lobster so big?
    Winnie: I'm older now. ...How about now?

    -- LOBSTER 36 MILES --
    Winnie: Hey. Why is the lobster red?
    Winnie: Okay. I'm making her a list.

    -- LOBSTER 34 MILES --
    Winnie: Um. Also. Why do lobsters have claws?
    Winnie: Just because. Okay. I'm going to use that at bedtime.

    -- LOBSTER 32 MILES --
    Winnie: I have a new question. Why does Grandma live so far away?
    Winnie: But you're a GROWN-UP.

    -- LOBSTER 30 MILES --
    Winnie: Hey. Why is the ocean salty?
    Winnie: Wow. I didn't know you were in charge of that.

    -- LOBSTER 28 MILES --
    Winnie: Um. Also. Why is the sky blue?
    Winnie: I'm older now. ...How about now?

    -- LOBSTER 26 MILES --
    Winnie: I have a new question. Why does the moon follow our car?
    Winnie: Okay. I'm making her a list.

    -- LOBSTER 24 MILES --
    Winnie: Hey. Why can't I drive?
    Winnie: Just because. Okay. I'm going to use that at bedtime.

    -- LOBSTER 22 MILES --
    Winnie: Um. Also. Why do people get old?
    Winnie: But you're a GROWN-UP.

    -- LOBSTER 20 MILES --
    Winnie: I have a new question. Why is there a universe?
    Winnie: Just because. Okay. I'm going to use that at bedtime.

    (Winnie finds that she's out of whys. She sleeps for 18 miles.)
    """
  speech = """
    Winnie: Sit down, Grandma. I'm going to explain the whole universe.

    [mile 20] In the beginning, there is a universe, just because.
    [mile 22] Now, people get old, and even grown-ups don't know why.
    [mile 24] Meanwhile, I can't drive, just because.
    [mile 26] Also, the moon follows our car, and YOU'RE supposed to know why.
    [mile 28] Now, the sky is blue, and I get to find out why when I'm older.
    [mile 30] Meanwhile, the ocean is salty, because my grown-up said so.
    [mile 32] Also, Grandma lives so far away, and even grown-ups don't know why.
    [mile 34] Now, lobsters have claws, just because.
    [mile 36] Meanwhile, the lobster is red, and YOU'RE supposed to know why.
    [mile 38] Also, the lobster is so big, and I get to find out why when I'm
      older.
    [mile 40] Now, there is a giant lobster, because my grown-up said so.

    Winnie: And that's everything. The end.
    Grandma: Seventy-one years, and nobody ever told me.
    """
  expect_ride(input, road, speech)
}

test "help and the lines that she can't use take no miles, and nothing is read after quit"
    with scenarios {
  input = """
    help
    Are we there yet?
    stop asking
    people like {"very ".repeat(47)}big things
    the town is poor
    quit
    the fish left

    """
  road = """
    (Give a reason, such as "people like big things". Join reasons with "and" or
      "because".)
    ("I don't know" and "just because" are answers too. She'll remember them.)
    ("Take that back" undoes your last answer. For an older one, try "take back
      cows are big".)
    (You can ask her back: "why are cows big?" for what she knows, or "what do
      you think?")
    (An empty line keeps your eyes on the road, and "quit" skips to the lobster.)
    Winnie: Why is there a giant lobster?
    Winnie: That's MY line.
    Winnie: Why is there a giant lobster?
    Winnie: I will. Right after this one.
    Winnie: Why is there a giant lobster?
    Winnie: That's too many words. I'm FIVE.
    Winnie: Why is there a giant lobster?

    -- LOBSTER 38 MILES --
    Winnie: Huh. Why is the town poor?

    (You turn up the radio for 38 miles.)
    """
  speech = """
    Winnie: Sit down, Grandma. I'm going to explain the whole universe.

    [mile 40] In the beginning, the town is poor, and THAT, Grandma, is why
      there is a giant lobster.

    Grandma: My goodness. I had no idea.
    (Winnie climbs down, and takes your hand, and thinks.)
    Winnie: But why is the town poor?
    (It is forty miles home.)
    """
  expect_ride(input, road, speech)
}

test "she keeps both sides of a contradiction, and knows a reason that I've explained"
    with scenarios {
  input = """
    the town is poor because the fish left
    boats are loud because the town isn't poor
    I said so
    maybe
    the fish left

    """
  road = """

    -- LOBSTER 38 MILES --
    Winnie: Huh. Why did the fish leave?
    Winnie: But at mile 40 you said the town is poor. Now I have to know BOTH.

    -- LOBSTER 36 MILES --
    Winnie: Okay, but WHY isn't the town poor?
    Winnie: Wow. I didn't know you were in charge of that.

    -- LOBSTER 34 MILES --
    (A cow watches you go by.)
    Winnie: COW! You said boats are loud. What about that cow? Is that cow loud?
    Winnie: We should have stopped and asked.

    -- LOBSTER 32 MILES --
    Winnie: I have a new question. Why is the lobster so big?
    Winnie: I know that one! That's because boats are loud.

    -- LOBSTER 30 MILES --
    Winnie: Hey. Why is the lobster red?

    (You turn up the radio for 30 miles.)
    """
  speech = """
    Winnie: Sit down, Grandma. I'm going to explain the whole universe.

    [mile 36] In the beginning, the town isn't poor, because my grown-up said so.
    [mile 38] And so boats are loud.
    [mile 38] Which is why the fish left.
    [mile 32] So the lobster is so big.
    [mile 40] Now, the fish left, so the town is poor.
    [mile 40] And THAT, Grandma, is why there is a giant lobster.

    Winnie: And that's everything. The end.
    Grandma: Seventy-one years, and nobody ever told me.
    """
  expect_ride(input, road, speech)
}

// --- Her guesses ---

test "a purpose becomes a wish, and an if becomes a rule to guess from" with scenarios {
  input = """
    to sell pie
    If something is big, people like it
    when you're older
    no

    """
  road = """

    -- LOBSTER 38 MILES --
    Winnie: Huh. Why did somebody want to sell pie?

    -- LOBSTER 36 MILES --
    Winnie: Okay, but WHY do people like big things?
    Winnie: I'm older now. ...How about now?

    -- LOBSTER 34 MILES --
    (A cow watches you go by.)
    Winnie: COW! You said people like big things. And that cow is big. So do
      people like that cow?
    Winnie: But you SAID people like big things. You can take it back, you know.

    -- LOBSTER 32 MILES --
    Winnie: But why don't people like that cow?

    (You turn up the radio for 32 miles.)
    """
  speech = """
    Winnie: Sit down, Grandma. I'm going to explain the whole universe.

    [mile 36] In the beginning, people like big things, and I get to find out
      why when I'm older.
    [mile 34] But people don't like that cow. I asked.
    [mile 38] Meanwhile, people like big things, so somebody wanted to sell pie.
    [mile 40] And THAT, Grandma, is why there is a giant lobster.

    Grandma: My goodness. I had no idea.
    (Winnie climbs down, and takes your hand, and thinks.)
    Winnie: But why don't people like that cow?
    (It is forty miles home.)
    """
  expect_ride(input, road, speech)
}

test "she guesses that the same cause has the same effect" with scenarios {
  input = """
    the town is sleepy
    it is quiet
    I don't know
    yes

    """
  road = """

    -- LOBSTER 38 MILES --
    Winnie: Huh. Why is the town sleepy?

    -- LOBSTER 36 MILES --
    Winnie: Okay, but WHY is the town quiet?
    Winnie: But you're a GROWN-UP.

    -- LOBSTER 34 MILES --
    (A cow watches you go by.)
    Winnie: COW! You said the town is sleepy because the town is quiet. And that
      cow is quiet too. So is that cow sleepy?
    Winnie: I'm telling Grandma.

    -- LOBSTER 32 MILES --
    Winnie: I have a new question. Why is the lobster so big?

    (You turn up the radio for 32 miles.)
    """
  speech = """
    Winnie: Sit down, Grandma. I'm going to explain the whole universe.

    [mile 36] In the beginning, the town is quiet, and even grown-ups don't know
      why.
    [mile 38] And so the town is sleepy.
    [mile 34] So that cow is sleepy, too. I asked.
    [mile 40] Also, the town is sleepy, and THAT, Grandma, is why there is a
      giant lobster.

    Winnie: And that's everything. The end.
    Grandma: Seventy-one years, and nobody ever told me.
    """
  expect_ride(input, road, speech)
}

test "one cow is one animal" with scenarios {
  road = """

    -- LOBSTER 38 MILES --
    Winnie: Huh. Why are cows farm animals?
    Winnie: But you're a GROWN-UP.

    -- LOBSTER 36 MILES --
    Winnie: Hey. Why is the lobster so big?
    (You watch the road. You can feel her waiting.)

    -- LOBSTER 34 MILES --
    (A cow watches you go by.)
    Winnie: COW! You said cows are farm animals. And that cow is a cow. So is
      that cow a farm animal?
    Winnie: I'm telling Grandma.

    -- LOBSTER 32 MILES --
    Winnie: I have a new question. Why is the lobster so big?

    (You turn up the radio for 32 miles.)
    """
  speech = """
    Winnie: Sit down, Grandma. I'm going to explain the whole universe.

    [mile 38] In the beginning, cows are farm animals, and even grown-ups don't
      know why.
    [mile 34] So that cow is a farm animal, too. I asked.
    [mile 40] Meanwhile, cows are farm animals, and THAT, Grandma, is why there
      is a giant lobster.

    Winnie: And that's everything. The end.
    Grandma: Seventy-one years, and nobody ever told me.
    """
  expect_ride("cows are farm animals\nI don't know\n\nyes\n", road, speech)
}

// --- Verdicts ---

test "doubt about a guess is no verdict" with scenarios {
  road = """

    -- LOBSTER 38 MILES --
    Winnie: Huh. Why are red things lucky?
    Winnie: But you're a GROWN-UP.

    -- LOBSTER 36 MILES --
    Winnie: Hey. Why is the lobster so big?
    (You watch the road. You can feel her waiting.)

    -- LOBSTER 34 MILES --
    (A red truck roars past.)
    Winnie: TRUCK! You said red things are lucky. And that truck is red. So is
      that truck lucky?
    Winnie: Is that a yes or a no?
    Winnie: Is that truck lucky?
    Winnie: Is that a yes or a no?
    Winnie: Is that truck lucky?
    Winnie: But you SAID red things are lucky. You can take it back, you know.

    -- LOBSTER 32 MILES --
    Winnie: But why isn't that truck lucky?

    (You turn up the radio for 32 miles.)
    """
  speech = """
    Winnie: Sit down, Grandma. I'm going to explain the whole universe.

    [mile 38] In the beginning, red things are lucky, and even grown-ups don't
      know why.
    [mile 34] But that truck isn't lucky. I asked.
    [mile 40] Meanwhile, red things are lucky, and THAT, Grandma, is why there
      is a giant lobster.

    Grandma: My goodness. I had no idea.
    (Winnie climbs down, and takes your hand, and thinks.)
    Winnie: But why isn't that truck lucky?
    (It is forty miles home.)
    """
  expect_ride(
    "red things are lucky\nI don't know\n\nnever thought about it\nright now it isn't\nno way\n",
    road,
    speech,
  )
}

test "not being sure about a guess is no verdict" with scenarios {
  road = """

    -- LOBSTER 38 MILES --
    Winnie: Huh. Why are red things lucky?
    Winnie: But you're a GROWN-UP.

    -- LOBSTER 36 MILES --
    Winnie: Hey. Why is the lobster so big?
    (You watch the road. You can feel her waiting.)

    -- LOBSTER 34 MILES --
    (A red truck roars past.)
    Winnie: TRUCK! You said red things are lucky. And that truck is red. So is
      that truck lucky?
    Winnie: We should have stopped and asked.

    -- LOBSTER 32 MILES --
    Winnie: I have a new question. Why is the lobster so big?

    (You turn up the radio for 32 miles.)
    """
  speech = """
    Winnie: Sit down, Grandma. I'm going to explain the whole universe.

    [mile 38] In the beginning, red things are lucky, and even grown-ups don't
      know why.
    [mile 40] And THAT, Grandma, is why there is a giant lobster.

    Winnie: And that's everything. The end.
    Grandma: Seventy-one years, and nobody ever told me.
    """
  expect_ride("red things are lucky\nI don't know\n\nnot sure about that\n", road, speech)
}

test "maybe it is, is only maybe" with scenarios {
  road = """

    -- LOBSTER 38 MILES --
    Winnie: Huh. Why are red things lucky?
    Winnie: But you're a GROWN-UP.

    -- LOBSTER 36 MILES --
    Winnie: Hey. Why is the lobster so big?
    (You watch the road. You can feel her waiting.)

    -- LOBSTER 34 MILES --
    (A red truck roars past.)
    Winnie: TRUCK! You said red things are lucky. And that truck is red. So is
      that truck lucky?
    Winnie: We should have stopped and asked.

    -- LOBSTER 32 MILES --
    Winnie: I have a new question. Why is the lobster so big?
    (You watch the road. You can feel her waiting.)

    -- LOBSTER 30 MILES --
    Winnie: Hey. Why is the lobster so big?

    (You turn up the radio for 30 miles.)
    """
  speech = """
    Winnie: Sit down, Grandma. I'm going to explain the whole universe.

    [mile 38] In the beginning, red things are lucky, and even grown-ups don't
      know why.
    [mile 40] And THAT, Grandma, is why there is a giant lobster.

    Winnie: And that's everything. The end.
    Grandma: Seventy-one years, and nobody ever told me.
    """
  expect_ride("red things are lucky\nI don't know\n\nmaybe it is\n\n", road, speech)
}

test "it might is only maybe" with scenarios {
  road = """

    -- LOBSTER 38 MILES --
    Winnie: Huh. Why are red things lucky?
    Winnie: But you're a GROWN-UP.

    -- LOBSTER 36 MILES --
    Winnie: Hey. Why is the lobster so big?
    (You watch the road. You can feel her waiting.)

    -- LOBSTER 34 MILES --
    (A red truck roars past.)
    Winnie: TRUCK! You said red things are lucky. And that truck is red. So is
      that truck lucky?
    Winnie: We should have stopped and asked.

    -- LOBSTER 32 MILES --
    Winnie: I have a new question. Why is the lobster so big?
    (You watch the road. You can feel her waiting.)

    -- LOBSTER 30 MILES --
    Winnie: Hey. Why is the lobster so big?

    (You turn up the radio for 30 miles.)
    """
  speech = """
    Winnie: Sit down, Grandma. I'm going to explain the whole universe.

    [mile 38] In the beginning, red things are lucky, and even grown-ups don't
      know why.
    [mile 40] And THAT, Grandma, is why there is a giant lobster.

    Winnie: And that's everything. The end.
    Grandma: Seventy-one years, and nobody ever told me.
    """
  expect_ride("red things are lucky\nI don't know\n\nit might\n\n", road, speech)
}

test "an answer that goes both ways is no verdict" with scenarios {
  road = """

    -- LOBSTER 38 MILES --
    Winnie: Huh. Why can't cows fly?
    Winnie: But you're a GROWN-UP.

    -- LOBSTER 36 MILES --
    Winnie: Hey. Why is the lobster so big?
    (You watch the road. You can feel her waiting.)

    -- LOBSTER 34 MILES --
    (A cow watches you go by.)
    Winnie: COW! You said cows can't fly. And that cow is a cow. So can that cow
      fly?
    Winnie: Is that a yes or a no?
    Winnie: Can that cow fly?
    Winnie: Is that a yes or a no?
    Winnie: Can that cow fly?
    Winnie: I'm telling Grandma.

    -- LOBSTER 32 MILES --
    Winnie: I have a new question. Why is the lobster so big?
    (You watch the road. You can feel her waiting.)

    -- LOBSTER 30 MILES --
    Winnie: Hey. Why is the lobster so big?

    (You turn up the radio for 30 miles.)
    """
  speech = """
    Winnie: Sit down, Grandma. I'm going to explain the whole universe.

    [mile 38] In the beginning, cows can't fly, and even grown-ups don't know why.
    [mile 34] So that cow can't fly, too. I asked.
    [mile 40] Meanwhile, cows can't fly, and THAT, Grandma, is why there is a
      giant lobster.

    Winnie: And that's everything. The end.
    Grandma: Seventy-one years, and nobody ever told me.
    """
  expect_ride(
    "cows can't fly\nI don't know\n\nRight, it can't\nYeah, no\nno, it can't\n\n",
    road,
    speech,
  )
}

test "a verdict isn't its own reason" with scenarios {
  road = """

    -- LOBSTER 38 MILES --
    Winnie: Huh. Why are red things lucky?
    Winnie: But you're a GROWN-UP.

    -- LOBSTER 36 MILES --
    Winnie: Hey. Why is the lobster so big?
    (You watch the road. You can feel her waiting.)

    -- LOBSTER 34 MILES --
    (A red truck roars past.)
    Winnie: TRUCK! You said red things are lucky. And that truck is red. So is
      that truck lucky?
    Winnie: But you SAID red things are lucky. You can take it back, you know.

    -- LOBSTER 32 MILES --
    Winnie: But why isn't that truck lucky?

    -- LOBSTER 30 MILES --
    Winnie: Why is that truck too old?

    (You turn up the radio for 30 miles.)
    """
  speech = """
    Winnie: Sit down, Grandma. I'm going to explain the whole universe.

    [mile 38] In the beginning, red things are lucky, and even grown-ups don't
      know why.
    [mile 34] But that truck isn't lucky. I asked.
    [mile 32] That's because that truck is too old.
    [mile 40] Also, red things are lucky, and THAT, Grandma, is why there is a
      giant lobster.

    Grandma: My goodness. I had no idea.
    (Winnie climbs down, and takes your hand, and thinks.)
    Winnie: But why is that truck too old?
    (It is forty miles home.)
    """
  expect_ride(
    "red things are lucky\nI don't know\n\nNo, I don't think so\nit is too old\n",
    road,
    speech,
  )
}

test "a verdict stands though I don't know why" with scenarios {
  road = """

    -- LOBSTER 38 MILES --
    Winnie: Huh. Why are red things lucky?
    Winnie: But you're a GROWN-UP.

    -- LOBSTER 36 MILES --
    Winnie: Hey. Why is the lobster so big?
    (You watch the road. You can feel her waiting.)

    -- LOBSTER 34 MILES --
    (A red truck roars past.)
    Winnie: TRUCK! You said red things are lucky. And that truck is red. So is
      that truck lucky?
    Winnie: But you SAID red things are lucky. You can take it back, you know.

    -- LOBSTER 32 MILES --
    Winnie: I have a new question. Why is the lobster so big?

    (You turn up the radio for 32 miles.)
    """
  speech = """
    Winnie: Sit down, Grandma. I'm going to explain the whole universe.

    [mile 38] In the beginning, red things are lucky, and even grown-ups don't
      know why.
    [mile 34] But that truck isn't lucky. I asked.
    [mile 34] Meanwhile, that truck isn't lucky, and even grown-ups don't know
      why.
    [mile 40] Also, red things are lucky, and THAT, Grandma, is why there is a
      giant lobster.

    Winnie: And that's everything. The end.
    Grandma: Seventy-one years, and nobody ever told me.
    """
  expect_ride("red things are lucky\nI don't know\n\nNo, but I don't know why\n", road, speech)
}

test "her rule said back against a stock answer is no verdict" with scenarios {
  road = """

    -- LOBSTER 38 MILES --
    Winnie: Huh. Why can't cows fly?
    Winnie: But you're a GROWN-UP.

    -- LOBSTER 36 MILES --
    Winnie: Hey. Why is the lobster so big?
    (You watch the road. You can feel her waiting.)

    -- LOBSTER 34 MILES --
    (A cow watches you go by.)
    Winnie: COW! You said cows can't fly. And that cow is a cow. So can that cow
      fly?
    Winnie: Is that a yes or a no?
    Winnie: Can that cow fly?
    Winnie: I'm telling Grandma.

    -- LOBSTER 32 MILES --
    Winnie: I have a new question. Why is the lobster so big?

    (You turn up the radio for 32 miles.)
    """
  speech = """
    Winnie: Sit down, Grandma. I'm going to explain the whole universe.

    [mile 38] In the beginning, cows can't fly, and even grown-ups don't know why.
    [mile 34] So that cow can't fly, too. I asked.
    [mile 40] Meanwhile, cows can't fly, and THAT, Grandma, is why there is a
      giant lobster.

    Winnie: And that's everything. The end.
    Grandma: Seventy-one years, and nobody ever told me.
    """
  expect_ride(
    "cows can't fly\nI don't know\n\nRight, cows can't fly\nNo, you're right\n",
    road,
    speech,
  )
}

// --- Asking her back ---

test "I can ask her why during a guess, and she forgets what I took back" with scenarios {
  road = """

    -- LOBSTER 38 MILES --
    Winnie: Huh. Why are red things lucky?
    Winnie: But you're a GROWN-UP.

    -- LOBSTER 36 MILES --
    Winnie: Hey. Why is the lobster so big?

    -- LOBSTER 34 MILES --
    (A red truck roars past.)
    Winnie: TRUCK! You said red things are lucky. And that truck is red. So is
      that truck lucky?
    Winnie: Because the town is proud. You said so at mile 36.
    Winnie: Is that truck lucky?
    Winnie: Okay. I'm un-knowing the part where red things are lucky.

    -- LOBSTER 34 MILES --
    Winnie: Oh. Why is the town proud?
    Winnie: You haven't told me.
    Winnie: Why is the town proud?

    (You turn up the radio for 34 miles.)
    """
  speech = """
    Winnie: Sit down, Grandma. I'm going to explain the whole universe.

    [mile 36] In the beginning, the town is proud, so the lobster is so big.

    Grandma: My goodness. I had no idea.
    (Winnie climbs down, and takes your hand, and thinks.)
    Winnie: But why is the town proud?
    (It is forty miles home.)
    """
  expect_ride(
    "red things are lucky\nI don't know\nthe town is proud\nwhy is the lobster so big?\nplease take that back\nwhy are red things lucky?\n",
    road,
    speech,
  )
}

test "she tells me what I've told her, unless she asked first" with scenarios {
  road = """
    Winnie: I don't know. I'm FIVE.
    Winnie: Why is there a giant lobster?

    -- LOBSTER 38 MILES --
    Winnie: Huh. Why are people bored?
    Winnie: Because the town is poor. You said so at mile 40.
    Winnie: Because people are bored. You said so at mile 40.
    Winnie: Why are people bored?
    Winnie: You haven't told me.
    Winnie: Why are people bored?
    Winnie: I asked first.
    Winnie: Why are people bored?
    Winnie: But you're a GROWN-UP.

    -- LOBSTER 36 MILES --
    Winnie: Wait, go back. Why is the town poor?
    Winnie: At mile 38 you didn't give me a real because.
    Winnie: Why is the town poor?

    (You turn up the radio for 36 miles.)
    """
  speech = """
    Winnie: Sit down, Grandma. I'm going to explain the whole universe.

    [mile 38] In the beginning, people are bored, and even grown-ups don't know
      why.
    [mile 40] Now, the town is poor, and THAT, Grandma, is why there is a giant
      lobster.
    [mile 40] That's ALSO because people are bored.

    Grandma: My goodness. I had no idea.
    (Winnie climbs down, and takes your hand, and thinks.)
    Winnie: But why is the town poor?
    (It is forty miles home.)
    """
  expect_ride(
    "what do you think?\nthe town is poor and people are bored\nWhy is there a giant lobster?\nwhy is the town poor?\nwhy are people bored?\nI don't know\nwhy are people bored\n",
    road,
    speech,
  )
}

test "her idea answers her why if I say yes" with scenarios {
  road = """

    -- LOBSTER 38 MILES --
    Winnie: Huh. Why are people bored?

    -- LOBSTER 36 MILES --
    Winnie: Okay, but WHY are rivers long?
    Winnie: You said people are bored. Is it because rivers are bored?
    Winnie: I'm a SCIENTIST.

    -- LOBSTER 34 MILES --
    (A cow watches you go by.)
    Winnie: COW! You said rivers are bored. What about that cow? Is that cow
      bored?

    (You turn up the radio for 34 miles.)
    """
  speech = """
    Winnie: Sit down, Grandma. I'm going to explain the whole universe.

    [mile 36] In the beginning, rivers are bored, so rivers are long. That was
      MY idea.
    [mile 38] And so people are bored.
    [mile 40] And THAT, Grandma, is why there is a giant lobster.

    Grandma: My goodness. I had no idea.
    (Winnie climbs down, and takes your hand, and thinks.)
    Winnie: But why are rivers bored?
    (It is forty miles home.)
    """
  expect_ride("people are bored\nrivers are long\nWhat do YOU think?\nyes\n", road, speech)
}

test "she borrows a reason for the same thing, and my reason explains her idea" with scenarios {
  road = """

    -- LOBSTER 38 MILES --
    Winnie: Huh. Why are cows heavy?

    -- LOBSTER 36 MILES --
    Winnie: Okay, but WHY are trucks slow?
    Winnie: You said cows are slow because cows are heavy. Is it because trucks
      are heavy?
    Winnie: I'm a SCIENTIST.

    -- LOBSTER 34 MILES --
    (A red truck roars past.)
    Winnie: TRUCK! You said trucks carry rocks. And that truck is a truck. So
      does that truck carry rocks?

    (You turn up the radio for 34 miles.)
    """
  speech = """
    Winnie: Sit down, Grandma. I'm going to explain the whole universe.

    [mile 36] In the beginning, trucks carry rocks, so trucks are heavy.
    [mile 36] And so trucks are slow. That was MY idea.
    [mile 38] Meanwhile, grass is wet, so cows are heavy.
    [mile 38] That's ALSO because trucks are slow.
    [mile 40] And so cows are slow.
    [mile 40] And THAT, Grandma, is why there is a giant lobster.

    Grandma: My goodness. I had no idea.
    (Winnie climbs down, and takes your hand, and thinks.)
    Winnie: But why is grass wet?
    (It is forty miles home.)
    """
  expect_ride(
    "cows are slow because they are heavy\ngrass is wet and trucks are slow\nwhy do you think?\nyes, because trucks carry rocks\n",
    road,
    speech,
  )
}

test "she doesn't offer an idea that I turned down, until I take that back" with scenarios {
  road = """

    -- LOBSTER 38 MILES --
    Winnie: Huh. Why are rivers long?
    Winnie: You said people are bored. Is it because rivers are bored?
    Winnie: Hm. It was a GOOD idea, though.

    -- LOBSTER 36 MILES --
    Winnie: Okay, but WHY are rivers long?
    Winnie: I don't know. I'm FIVE.
    Winnie: Why are rivers long?
    Winnie: Okay. Then I might still be right.

    -- LOBSTER 36 MILES --
    Winnie: Okay, but WHY are rivers long?
    Winnie: You said people are bored. Is it because rivers are bored?

    (You turn up the radio for 36 miles.)
    """
  speech = """
    Winnie: Sit down, Grandma. I'm going to explain the whole universe.

    [mile 40] In the beginning, rivers are long, so people are bored.
    [mile 40] And THAT, Grandma, is why there is a giant lobster.

    Grandma: My goodness. I had no idea.
    (Winnie climbs down, and takes your hand, and thinks.)
    Winnie: But why are rivers long?
    (It is forty miles home.)
    """
  expect_ride(
    "people are bored because rivers are long\nyou tell me\nno\nwhat do you think\noops\nwhat do you think\n",
    road,
    speech,
  )
}

test "a maybe leaves her idea, and the reason for a no answers her why" with scenarios {
  road = """

    -- LOBSTER 38 MILES --
    Winnie: Huh. Why are rivers long?
    Winnie: You said people are bored. Is it because rivers are bored?
    Winnie: Is that a yes or a no?
    Winnie: Is it because rivers are bored?
    Winnie: We should have stopped and asked.

    -- LOBSTER 36 MILES --
    Winnie: Okay, but WHY are rivers long?
    Winnie: You said people are bored. Is it because rivers are bored?
    Winnie: Hm. It was a GOOD idea, though.

    -- LOBSTER 34 MILES --
    (A cow watches you go by.)
    Winnie: COW! You said rivers are long. What about that cow? Is that cow long?

    (You turn up the radio for 34 miles.)
    """
  speech = """
    Winnie: Sit down, Grandma. I'm going to explain the whole universe.

    [mile 36] In the beginning, the country is big, so rivers are long.
    [mile 40] And so people are bored.
    [mile 40] And THAT, Grandma, is why there is a giant lobster.

    Grandma: My goodness. I had no idea.
    (Winnie climbs down, and takes your hand, and thinks.)
    Winnie: But why is the country big?
    (It is forty miles home.)
    """
  expect_ride(
    "people are bored because rivers are long\nwhat do you think?\nI like pie\nmaybe\nwhat do you think?\nNo, because the country is big\n",
    road,
    speech,
  )
}

// --- Remarks ---

test "that's silly is a plain no to her idea, and that's true adds nothing to a yes"
    with scenarios {
  road = """

    -- LOBSTER 38 MILES --
    Winnie: Huh. Why did the town want tourists?

    -- LOBSTER 36 MILES --
    Winnie: Okay, but WHY are trucks slow?
    Winnie: You said the town wanted tourists. Is it because trucks wanted
      tourists?
    Winnie: Hm. It was a GOOD idea, though.

    -- LOBSTER 34 MILES --
    (A red truck roars past.)
    Winnie: TRUCK! You said trucks are slow. And that truck is a truck. So is
      that truck slow?
    Winnie: I'm telling Grandma.

    -- LOBSTER 32 MILES --
    Winnie: But why are trucks slow?

    (You turn up the radio for 32 miles.)
    """
  speech = """
    Winnie: Sit down, Grandma. I'm going to explain the whole universe.

    [mile 34] In the beginning, trucks are slow, so that truck is slow. I asked.
    [mile 38] Now, trucks are slow, so the town wanted tourists.
    [mile 40] And THAT, Grandma, is why there is a giant lobster.

    Grandma: My goodness. I had no idea.
    (Winnie climbs down, and takes your hand, and thinks.)
    Winnie: But why are trucks slow?
    (It is forty miles home.)
    """
  expect_ride(
    "the town wanted tourists\ntrucks are slow\nwhat do you think?\nno, that's silly\nyes, that's true\n",
    road,
    speech,
  )
}

test "a no with a kind word is taken back as a plain no is" with scenarios {
  road = """

    -- LOBSTER 38 MILES --
    Winnie: Huh. Why did the town want tourists?

    -- LOBSTER 36 MILES --
    Winnie: Okay, but WHY are trucks slow?
    Winnie: You said the town wanted tourists. Is it because trucks wanted
      tourists?
    Winnie: Hm. It was a GOOD idea, though.

    -- LOBSTER 34 MILES --
    (A red truck roars past.)
    Winnie: TRUCK! You said trucks are slow. And that truck is a truck. So is
      that truck slow?
    Winnie: Okay. Then I might still be right.

    -- LOBSTER 34 MILES --
    Winnie: Oh. Why are trucks slow?

    (You turn up the radio for 34 miles.)
    """
  speech = """
    Winnie: Sit down, Grandma. I'm going to explain the whole universe.

    [mile 38] In the beginning, trucks are slow, so the town wanted tourists.
    [mile 40] And THAT, Grandma, is why there is a giant lobster.

    Grandma: My goodness. I had no idea.
    (Winnie climbs down, and takes your hand, and thinks.)
    Winnie: But why are trucks slow?
    (It is forty miles home.)
    """
  expect_ride(
    "the town wanted tourists\ntrucks are slow\nwhat do you think?\nNo, but that's a good guess.\noops\n",
    road,
    speech,
  )
}

test "a reason after a remark is heard as if the remark weren't there" with scenarios {
  road = """

    -- LOBSTER 38 MILES --
    Winnie: Huh. Why did the town want tourists?

    -- LOBSTER 36 MILES --
    Winnie: Okay, but WHY are trucks slow?
    Winnie: You said the town wanted tourists. Is it because trucks wanted
      tourists?
    Winnie: Hm. It was a GOOD idea, though.

    -- LOBSTER 34 MILES --
    (A red truck roars past.)
    Winnie: TRUCK! You said trucks are heavy. And that truck is a truck. So is
      that truck heavy?

    (You turn up the radio for 34 miles.)
    """
  speech = """
    Winnie: Sit down, Grandma. I'm going to explain the whole universe.

    [mile 36] In the beginning, trucks are heavy, so trucks are slow.
    [mile 38] And so the town wanted tourists.
    [mile 40] And THAT, Grandma, is why there is a giant lobster.

    Grandma: My goodness. I had no idea.
    (Winnie climbs down, and takes your hand, and thinks.)
    Winnie: But why are trucks heavy?
    (It is forty miles home.)
    """
  expect_ride(
    "the town wanted tourists\ntrucks are slow\nwhat do you think?\nno, that's silly. They are heavy\n",
    road,
    speech,
  )
}

test "you got it and that doesn't make sense are no reasons" with scenarios {
  road = """

    -- LOBSTER 38 MILES --
    Winnie: Huh. Why did the town want tourists?

    -- LOBSTER 36 MILES --
    Winnie: Okay, but WHY are trucks slow?
    Winnie: You said the town wanted tourists. Is it because trucks wanted
      tourists?
    Winnie: I'm a SCIENTIST.

    -- LOBSTER 34 MILES --
    (A red truck roars past.)
    Winnie: TRUCK! You said trucks wanted tourists. And that truck is a truck.
      So did that truck want tourists?
    Winnie: But you SAID trucks wanted tourists. You can take it back, you know.

    -- LOBSTER 32 MILES --
    Winnie: But why didn't that truck want tourists?

    (You turn up the radio for 32 miles.)
    """
  speech = """
    Winnie: Sit down, Grandma. I'm going to explain the whole universe.

    [mile 34] In the beginning, trucks wanted tourists, but that truck didn't
      want tourists. I asked.
    [mile 36] Now, trucks wanted tourists, so trucks are slow. That was MY idea.
    [mile 38] Which is why the town wanted tourists.
    [mile 40] And THAT, Grandma, is why there is a giant lobster.

    Grandma: My goodness. I had no idea.
    (Winnie climbs down, and takes your hand, and thinks.)
    Winnie: But why didn't that truck want tourists?
    (It is forty miles home.)
    """
  expect_ride(
    "the town wanted tourists\ntrucks are slow\nwhat do you think?\nYes, you got it!\nno, that doesn't make sense\n",
    road,
    speech,
  )
}

test "a remark is no verdict on a guess, and no reason for one" with scenarios {
  road = """

    -- LOBSTER 38 MILES --
    Winnie: Huh. Why can't cows fly?
    Winnie: But you're a GROWN-UP.

    -- LOBSTER 36 MILES --
    Winnie: Hey. Why is the lobster so big?
    (You watch the road. You can feel her waiting.)

    -- LOBSTER 34 MILES --
    (A cow watches you go by.)
    Winnie: COW! You said cows can't fly. And that cow is a cow. So can that cow
      fly?
    Winnie: Is that a yes or a no?
    Winnie: Can that cow fly?
    Winnie: I'm telling Grandma.

    -- LOBSTER 32 MILES --
    Winnie: But why is that cow heavy?

    (You turn up the radio for 32 miles.)
    """
  speech = """
    Winnie: Sit down, Grandma. I'm going to explain the whole universe.

    [mile 38] In the beginning, cows can't fly, and even grown-ups don't know why.
    [mile 34] So that cow can't fly, too. I asked.
    [mile 34] That's ALSO because that cow is heavy.
    [mile 40] Also, cows can't fly, and THAT, Grandma, is why there is a giant
      lobster.

    Grandma: My goodness. I had no idea.
    (Winnie climbs down, and takes your hand, and thinks.)
    Winnie: But why is that cow heavy?
    (It is forty miles home.)
    """
  expect_ride(
    "cows can't fly\nI don't know\n\nthat's right\nno, that's true, because it is heavy\n",
    road,
    speech,
  )
}

test "that's right is a yes to her idea, and she asks again if I say both" with scenarios {
  road = """

    -- LOBSTER 38 MILES --
    Winnie: Huh. Why did the town want tourists?

    -- LOBSTER 36 MILES --
    Winnie: Okay, but WHY are trucks slow?
    Winnie: You said the town wanted tourists. Is it because trucks wanted
      tourists?
    Winnie: Is that a yes or a no?
    Winnie: Is it because trucks wanted tourists?
    Winnie: Is that a yes or a no?
    Winnie: Is it because trucks wanted tourists?
    Winnie: Is that a yes or a no?
    Winnie: Is it because trucks wanted tourists?
    Winnie: I'm a SCIENTIST.

    -- LOBSTER 34 MILES --
    (A red truck roars past.)
    Winnie: TRUCK! You said trucks carry rocks. And that truck is a truck. So
      does that truck carry rocks?

    (You turn up the radio for 34 miles.)
    """
  speech = """
    Winnie: Sit down, Grandma. I'm going to explain the whole universe.

    [mile 36] In the beginning, trucks carry rocks, so trucks wanted tourists.
    [mile 36] And so trucks are slow. That was MY idea.
    [mile 38] Which is why the town wanted tourists.
    [mile 40] And THAT, Grandma, is why there is a giant lobster.

    Grandma: My goodness. I had no idea.
    (Winnie climbs down, and takes your hand, and thinks.)
    Winnie: But why do trucks carry rocks?
    (It is forty miles home.)
    """
  expect_ride(
    "the town wanted tourists\ntrucks are slow\nwhat do you think?\nyes, that's wrong\nno, that's right\nthat's so silly\nThat's right, because they carry rocks.\n",
    road,
    speech,
  )
}

test "that's not right is a no to her idea" with scenarios {
  road = """

    -- LOBSTER 38 MILES --
    Winnie: Huh. Why did the town want tourists?

    -- LOBSTER 36 MILES --
    Winnie: Okay, but WHY are trucks slow?
    Winnie: You said the town wanted tourists. Is it because trucks wanted
      tourists?
    Winnie: Hm. It was a GOOD idea, though.

    -- LOBSTER 34 MILES --
    (A red truck roars past.)
    Winnie: TRUCK! You said trucks are old. And that truck is a truck. So is
      that truck old?
    Winnie: But you SAID trucks are old. You can take it back, you know.

    -- LOBSTER 32 MILES --
    Winnie: But why is that truck a toy?

    (You turn up the radio for 32 miles.)
    """
  speech = """
    Winnie: Sit down, Grandma. I'm going to explain the whole universe.

    [mile 34] In the beginning, trucks are old, but that truck isn't old. I asked.
    [mile 34] That's because that truck is a toy.
    [mile 36] Meanwhile, trucks are old, so trucks are slow.
    [mile 38] So the town wanted tourists.
    [mile 40] And THAT, Grandma, is why there is a giant lobster.

    Grandma: My goodness. I had no idea.
    (Winnie climbs down, and takes your hand, and thinks.)
    Winnie: But why is that truck a toy?
    (It is forty miles home.)
    """
  expect_ride(
    "the town wanted tourists\ntrucks are slow\nwhat do you think?\nThat's not right. They are old.\nno, you're so silly, it's a toy\n",
    road,
    speech,
  )
}

// --- Short answers and denials ---

test "a short denial takes the claim back" with scenarios {
  road = """

    -- LOBSTER 38 MILES --
    Winnie: Huh. Why is the town poor?
    Winnie: Okay. I'm un-knowing the part where the town is poor.

    -- LOBSTER 38 MILES --
    Winnie: Why is there a giant lobster?

    (You turn up the radio for 38 miles.)
    """
  speech = """
    Winnie: Grandma, nobody told me ANYTHING.
    (Grandma gives you a look.)
    """
  expect_ride("the town is poor\nit isn't\n", road, speech)
}

test "a short denial can follow a no" with scenarios {
  road = """

    -- LOBSTER 38 MILES --
    Winnie: Huh. Why do people like big things?
    Winnie: Okay. I'm un-knowing the part where people like big things.

    -- LOBSTER 38 MILES --
    Winnie: Why is there a giant lobster?

    -- LOBSTER 36 MILES --
    Winnie: Okay, but WHY is the town poor?

    (You turn up the radio for 36 miles.)
    """
  speech = """
    Winnie: Sit down, Grandma. I'm going to explain the whole universe.

    [mile 38] In the beginning, the town is poor, and THAT, Grandma, is why
      there is a giant lobster.

    Grandma: My goodness. I had no idea.
    (Winnie climbs down, and takes your hand, and thinks.)
    Winnie: But why is the town poor?
    (It is forty miles home.)
    """
  expect_ride("people like big things\nNo they don't\nthe town is poor\n", road, speech)
}

test "a short answer can deny a denial, or agree with it" with scenarios {
  road = """

    -- LOBSTER 38 MILES --
    Winnie: Huh. Why can't cows fly?
    Winnie: Okay. I'm un-knowing the part where cows can't fly.

    -- LOBSTER 38 MILES --
    Winnie: Why is there a giant lobster?

    -- LOBSTER 36 MILES --
    Winnie: Okay, but WHY can't cows swim?
    Winnie: Just because. Okay. I'm going to use that at bedtime.

    -- LOBSTER 34 MILES --
    (A cow watches you go by.)
    Winnie: COW! You said cows can't swim. And that cow is a cow. So can that
      cow swim?

    (You turn up the radio for 34 miles.)
    """
  speech = """
    Winnie: Sit down, Grandma. I'm going to explain the whole universe.

    [mile 36] In the beginning, cows can't swim, just because.
    [mile 38] And THAT, Grandma, is why there is a giant lobster.

    Winnie: And that's everything. The end.
    Grandma: Seventy-one years, and nobody ever told me.
    """
  expect_ride("cows can't fly\nthey can\ncows can't swim\nthey can't\n", road, speech)
}

test "a short answer can have her subject, or a still" with scenarios {
  road = """

    -- LOBSTER 38 MILES --
    Winnie: Huh. Why is the town poor?
    Winnie: Okay. I'm un-knowing the part where the town is poor.

    -- LOBSTER 38 MILES --
    Winnie: Why is there a giant lobster?

    -- LOBSTER 36 MILES --
    Winnie: Okay, but WHY is the town small?
    Winnie: Just because. Okay. I'm going to use that at bedtime.

    -- LOBSTER 34 MILES --
    (A cow watches you go by.)
    Winnie: COW! You said the town is small. What about that cow? Is that cow
      small?

    (You turn up the radio for 34 miles.)
    """
  speech = """
    Winnie: Sit down, Grandma. I'm going to explain the whole universe.

    [mile 36] In the beginning, the town is small, just because.
    [mile 38] And THAT, Grandma, is why there is a giant lobster.

    Winnie: And that's everything. The end.
    Grandma: Seventy-one years, and nobody ever told me.
    """
  expect_ride("the town is poor\nthe town isn't\nthe town is small\nit still is\n", road, speech)
}

test "oops undoes a denial" with scenarios {
  road = """

    -- LOBSTER 38 MILES --
    Winnie: Huh. Why is the town poor?

    -- LOBSTER 36 MILES --
    Winnie: Okay, but WHY did the fish leave?
    Winnie: Okay. I'm un-knowing the part where the fish left.

    -- LOBSTER 36 MILES --
    Winnie: Okay, but WHY is the town poor?
    Winnie: Okay. I'm re-knowing the part where the fish left.

    -- LOBSTER 36 MILES --
    Winnie: Okay, but WHY did the fish leave?

    -- LOBSTER 34 MILES --
    (A cow watches you go by.)
    Winnie: COW! You said the water is warm. What about that cow? Is that cow
      warm?

    (You turn up the radio for 34 miles.)
    """
  speech = """
    Winnie: Sit down, Grandma. I'm going to explain the whole universe.

    [mile 36] In the beginning, the water is warm, so the fish left.
    [mile 38] And so the town is poor.
    [mile 40] And THAT, Grandma, is why there is a giant lobster.

    Grandma: My goodness. I had no idea.
    (Winnie climbs down, and takes your hand, and thinks.)
    Winnie: But why is the water warm?
    (It is forty miles home.)
    """
  expect_ride(
    "the town is poor\nthe fish left\nthey didn't\noops\nthe water is warm\n",
    road,
    speech,
  )
}

// --- Taking back ---

test "she takes back one claim at a time, and only one that I made" with scenarios {
  input = """
    oops
    the town is poor and roads are long
    take back hay is dull
    take back the town is poor and roads are long
    take back: the town is poor

    """
  road = """
    Winnie: Take WHAT back? You haven't told me anything.
    Winnie: Why is there a giant lobster?

    -- LOBSTER 38 MILES --
    Winnie: Huh. Why are roads long?
    Winnie: You never said that. I would remember.
    Winnie: Why are roads long?
    Winnie: One at a time. I can't un-know that fast.
    Winnie: Why are roads long?
    Winnie: Okay. I'm un-knowing the part where the town is poor.

    -- LOBSTER 38 MILES --
    Winnie: Huh. Why are roads long?

    (You turn up the radio for 38 miles.)
    """
  speech = """
    Winnie: Sit down, Grandma. I'm going to explain the whole universe.

    [mile 40] In the beginning, roads are long, and THAT, Grandma, is why there
      is a giant lobster.

    Grandma: My goodness. I had no idea.
    (Winnie climbs down, and takes your hand, and thinks.)
    Winnie: But why are roads long?
    (It is forty miles home.)
    """
  expect_ride(input, road, speech)
}

test "a please or an oops can come with taking back" with scenarios {
  road = """

    -- LOBSTER 38 MILES --
    Winnie: Huh. Why do people just not care?

    -- LOBSTER 36 MILES --
    Winnie: Okay, but WHY is the town poor?
    Winnie: Okay. I'm un-knowing the part where the town is poor.

    -- LOBSTER 36 MILES --
    Winnie: Okay, but WHY do people just not care?
    Winnie: Okay. I'm un-knowing the part where people just don't care.

    -- LOBSTER 36 MILES --
    Winnie: Why is there a giant lobster?

    (You turn up the radio for 36 miles.)
    """
  speech = """
    Winnie: Grandma, nobody told me ANYTHING.
    (Grandma gives you a look.)
    """
  expect_ride(
    "people just don't care\nthe town is poor\nPlease take that back\noops I was wrong\n",
    road,
    speech,
  )
}

test "a no with a period, or a nope, can come before I take it back" with scenarios {
  input = """
    the town is poor
    No. I take it back.
    the town is rich
    Nope, I take it back
    the fish left

    """
  road = """

    -- LOBSTER 38 MILES --
    Winnie: Huh. Why is the town poor?
    Winnie: Okay. I'm un-knowing the part where the town is poor.

    -- LOBSTER 38 MILES --
    Winnie: Why is there a giant lobster?

    -- LOBSTER 36 MILES --
    Winnie: Okay, but WHY is the town rich?
    Winnie: Okay. I'm un-knowing the part where the town is rich.

    -- LOBSTER 36 MILES --
    Winnie: Why is there a giant lobster?

    -- LOBSTER 34 MILES --
    (A cow watches you go by.)
    Winnie: COW! You said the fish left. What about that cow? Did that cow leave?

    (You turn up the radio for 34 miles.)
    """
  speech = """
    Winnie: Sit down, Grandma. I'm going to explain the whole universe.

    [mile 36] In the beginning, the fish left, and THAT, Grandma, is why there
      is a giant lobster.

    Grandma: My goodness. I had no idea.
    (Winnie climbs down, and takes your hand, and thinks.)
    Winnie: But why did the fish leave?
    (It is forty miles home.)
    """
  expect_ride(input, road, speech)
}

test "fine, I take it back takes back what she has just quoted" with scenarios {
  road = """

    -- LOBSTER 38 MILES --
    Winnie: Huh. Why are red things lucky?
    Winnie: But you're a GROWN-UP.

    -- LOBSTER 36 MILES --
    Winnie: Hey. Why is the lobster so big?
    (You watch the road. You can feel her waiting.)

    -- LOBSTER 34 MILES --
    (A red truck roars past.)
    Winnie: TRUCK! You said red things are lucky. And that truck is red. So is
      that truck lucky?
    Winnie: But you SAID red things are lucky. You can take it back, you know.

    -- LOBSTER 32 MILES --
    Winnie: But why isn't that truck lucky?
    Winnie: Okay. I'm un-knowing the part where red things are lucky.

    -- LOBSTER 32 MILES --
    Winnie: I have a new question. Why is there a giant lobster?

    (You turn up the radio for 32 miles.)
    """
  speech = """
    Winnie: Grandma, nobody told me ANYTHING.
    (Grandma gives you a look.)
    """
  expect_ride("red things are lucky\nI don't know\n\nno\nFine, I take it back\n", road, speech)
}

test "her idea stays when I take back what she borrowed" with scenarios {
  road = """

    -- LOBSTER 38 MILES --
    Winnie: Huh. Why are rivers long?
    Winnie: You said people are bored. Is it because rivers are bored?
    Winnie: I'm a SCIENTIST.

    -- LOBSTER 36 MILES --
    Winnie: Wait, go back. Why are people bored?
    Winnie: Okay. I'm un-knowing the part where people are bored.

    -- LOBSTER 36 MILES --
    Winnie: Okay, but WHY are rivers bored?
    Winnie: Because rivers are bored. You said so at mile 38.
    Winnie: Why are rivers bored?

    (You turn up the radio for 36 miles.)
    """
  speech = """
    Winnie: Sit down, Grandma. I'm going to explain the whole universe.

    [mile 38] In the beginning, rivers are bored, so rivers are long. That was
      MY idea.
    [mile 40] And THAT, Grandma, is why there is a giant lobster.

    Grandma: My goodness. I had no idea.
    (Winnie climbs down, and takes your hand, and thinks.)
    Winnie: But why are rivers bored?
    (It is forty miles home.)
    """
  expect_ride(
    "people are bored and rivers are long\nwhat do you think?\nyes\ntake back people are bored\nwhy are rivers long?\n",
    road,
    speech,
  )
}

test "take that back means the claim that she borrowed" with scenarios {
  road = """

    -- LOBSTER 38 MILES --
    Winnie: Huh. Why are cows heavy?
    Winnie: That's not a because.
    Winnie: Why are cows heavy?
    Winnie: You said people are bored. Is it because cows are bored?
    Winnie: Okay. I'm un-knowing the part where people are bored.

    -- LOBSTER 38 MILES --
    Winnie: Huh. Why are cows heavy?

    (You turn up the radio for 38 miles.)
    """
  speech = """
    Winnie: Sit down, Grandma. I'm going to explain the whole universe.

    [mile 40] In the beginning, cows are heavy, and THAT, Grandma, is why there
      is a giant lobster.

    Grandma: My goodness. I had no idea.
    (Winnie climbs down, and takes your hand, and thinks.)
    Winnie: But why are cows heavy?
    (It is forty miles home.)
    """
  expect_ride(
    "people are bored and cows are heavy\nCows are heavy, so they can't fly\nwhat do you think?\ntake that back\n",
    road,
    speech,
  )
}

// --- Corrections ---

test "no wait, I mean replaces my answer" with scenarios {
  road = """

    -- LOBSTER 38 MILES --
    Winnie: Huh. Why is the town rich?
    Winnie: Okay. I'm un-knowing the part where the town is rich.

    -- LOBSTER 36 MILES --
    Winnie: Okay, but WHY is the town poor?

    (You turn up the radio for 36 miles.)
    """
  speech = """
    Winnie: Sit down, Grandma. I'm going to explain the whole universe.

    [mile 38] In the beginning, the town is poor, and THAT, Grandma, is why
      there is a giant lobster.

    Grandma: My goodness. I had no idea.
    (Winnie climbs down, and takes your hand, and thinks.)
    Winnie: But why is the town poor?
    (It is forty miles home.)
    """
  expect_ride("the town is rich\nno wait, I mean the town is poor\n", road, speech)
}

test "a correction may give two reasons" with scenarios {
  road = """

    -- LOBSTER 38 MILES --
    Winnie: Huh. Why is the town poor?

    -- LOBSTER 36 MILES --
    Winnie: Okay, but WHY did the fish stay?
    Winnie: Okay. I'm un-knowing the part where the fish stayed.

    -- LOBSTER 34 MILES --
    (A cow watches you go by.)
    Winnie: COW! You said the factory closed. What about that cow? Did that cow
      close?

    (You turn up the radio for 34 miles.)
    """
  speech = """
    Winnie: Sit down, Grandma. I'm going to explain the whole universe.

    [mile 36] In the beginning, the fish left, so the town is poor.
    [mile 36] That's ALSO because the factory closed.
    [mile 40] And THAT, Grandma, is why there is a giant lobster.

    Grandma: My goodness. I had no idea.
    (Winnie climbs down, and takes your hand, and thinks.)
    Winnie: But why did the factory close?
    (It is forty miles home.)
    """
  expect_ride(
    "the town is poor\nthe fish stayed\nOops, I mean the fish left and the factory closed\n",
    road,
    speech,
  )
}

test "a correction may replace I don't know" with scenarios {
  road = """
    Winnie: But you're a GROWN-UP.

    -- LOBSTER 38 MILES --
    Winnie: I have a new question. Why is the lobster so big?
    Winnie: I KNEW there was a real reason.

    -- LOBSTER 36 MILES --
    Winnie: Okay, but WHY do people like big things?
    Winnie: Because people like big things. You said so at mile 38.
    Winnie: Why do people like big things?

    (You turn up the radio for 36 miles.)
    """
  speech = """
    Winnie: Sit down, Grandma. I'm going to explain the whole universe.

    [mile 38] In the beginning, people like big things, and THAT, Grandma, is
      why there is a giant lobster.

    Grandma: My goodness. I had no idea.
    (Winnie climbs down, and takes your hand, and thinks.)
    Winnie: But why do people like big things?
    (It is forty miles home.)
    """
  expect_ride(
    "I don't know\nI meant people like big things\nwhy is there a giant lobster?\n",
    road,
    speech,
  )
}

test "a pronoun in a correction points to the question that it answers" with scenarios {
  road = """

    -- LOBSTER 38 MILES --
    Winnie: Huh. Why did the town want tourists?

    -- LOBSTER 36 MILES --
    Winnie: Okay, but WHY are tourists fun?
    Winnie: Okay. I'm un-knowing the part where tourists are fun.

    -- LOBSTER 34 MILES --
    (A cow watches you go by.)
    Winnie: COW! You said tourists have money. What about that cow? Does that
      cow have money?

    (You turn up the radio for 34 miles.)
    """
  speech = """
    Winnie: Sit down, Grandma. I'm going to explain the whole universe.

    [mile 36] In the beginning, tourists have money, so the town wanted tourists.
    [mile 40] And THAT, Grandma, is why there is a giant lobster.

    Grandma: My goodness. I had no idea.
    (Winnie climbs down, and takes your hand, and thinks.)
    Winnie: But why do tourists have money?
    (It is forty miles home.)
    """
  expect_ride(
    "the town wanted tourists\nthey are fun\nSorry! I meant to say: they have money\n",
    road,
    speech,
  )
}

test "a correction can be corrected" with scenarios {
  road = """

    -- LOBSTER 38 MILES --
    Winnie: Huh. Why is the town rich?
    Winnie: Okay. I'm un-knowing the part where the town is rich.

    -- LOBSTER 36 MILES --
    Winnie: Okay, but WHY is the town old?
    Winnie: Okay. I'm un-knowing the part where the town is old.
    Winnie: But you're a GROWN-UP.

    -- LOBSTER 34 MILES --
    Winnie: Um. Also. Why is the lobster so big?

    (You turn up the radio for 34 miles.)
    """
  speech = """
    Winnie: Sit down, Grandma. I'm going to explain the whole universe.

    [mile 36] In the beginning, there is a giant lobster, and even grown-ups
      don't know why.

    Winnie: And that's everything. The end.
    Grandma: Seventy-one years, and nobody ever told me.
    """
  expect_ride(
    "the town is rich\nwait I mean the town is old\nNo, wait. I meant I don't know\n",
    road,
    speech,
  )
}

test "a correction can make a circle" with scenarios {
  road = """

    -- LOBSTER 38 MILES --
    Winnie: Huh. Why do people like big things?

    -- LOBSTER 36 MILES --
    Winnie: Okay, but WHY are big things fun?
    Winnie: Okay. I'm un-knowing the part where big things are fun.
    Winnie: Wait. People like big things because people like big things. That's
      a very small circle.

    -- LOBSTER 34 MILES --
    (A cow watches you go by.)
    Winnie: COW! You said people like big things. And that cow is big. So do
      people like that cow?

    (You turn up the radio for 34 miles.)
    """
  speech = """
    Winnie: Sit down, Grandma. I'm going to explain the whole universe.

    [mile 36] In the beginning, people like big things, so people like big things.
    [mile 40] And THAT, Grandma, is why there is a giant lobster.

    Winnie: One part is a circle, so it never runs out. People like big things
      because people like big things.
    Winnie: And that's everything. The end.
    Grandma: Seventy-one years, and nobody ever told me.
    """
  expect_ride(
    "people like big things\nbig things are fun\noops I meant people like big things\n",
    road,
    speech,
  )
}

test "oops takes back a correction, and doesn't bring back what it replaced" with scenarios {
  road = """

    -- LOBSTER 38 MILES --
    Winnie: Huh. Why is the town poor?

    -- LOBSTER 36 MILES --
    Winnie: Okay, but WHY did the fish stay?
    Winnie: Okay. I'm un-knowing the part where the fish stayed.

    -- LOBSTER 34 MILES --
    (A cow watches you go by.)
    Winnie: COW! You said the fish left. What about that cow? Did that cow leave?
    Winnie: Okay. I'm un-knowing the part where the fish left.

    -- LOBSTER 34 MILES --
    Winnie: Oh. Why is the town poor?

    (You turn up the radio for 34 miles.)
    """
  speech = """
    Winnie: Sit down, Grandma. I'm going to explain the whole universe.

    [mile 40] In the beginning, the town is poor, and THAT, Grandma, is why
      there is a giant lobster.

    Grandma: My goodness. I had no idea.
    (Winnie climbs down, and takes your hand, and thinks.)
    Winnie: But why is the town poor?
    (It is forty miles home.)
    """
  expect_ride(
    "I meant the town is poor\nI mean, the fish stayed\nsorry, I mean the fish left\noops\n",
    road,
    speech,
  )
}

test "I meant to is a reason, and a bare oops, I mean is an oops" with scenarios {
  road = """

    -- LOBSTER 38 MILES --
    Winnie: Huh. Why are the workers happy?

    -- LOBSTER 36 MILES --
    Winnie: Okay, but WHY did you mean to pay the workers?
    Winnie: Okay. I'm un-knowing the part where you meant to pay the workers.

    -- LOBSTER 36 MILES --
    Winnie: Okay, but WHY are the workers happy?

    (You turn up the radio for 36 miles.)
    """
  speech = """
    Winnie: Sit down, Grandma. I'm going to explain the whole universe.

    [mile 40] In the beginning, the workers are happy, and THAT, Grandma, is why
      there is a giant lobster.

    Grandma: My goodness. I had no idea.
    (Winnie climbs down, and takes your hand, and thinks.)
    Winnie: But why are the workers happy?
    (It is forty miles home.)
    """
  expect_ride("the workers are happy\nI meant to pay them\noops, I mean\n", road, speech)
}

// --- Ways to close a question ---

test "not really knowing is no cause" with scenarios {
  road = """
    Winnie: But you're a GROWN-UP.

    -- LOBSTER 38 MILES --
    Winnie: I have a new question. Why is the lobster so big?
    Winnie: But you're a GROWN-UP.

    -- LOBSTER 36 MILES --
    Winnie: Hey. Why is the lobster red?
    Winnie: But you're a GROWN-UP.

    -- LOBSTER 34 MILES --
    Winnie: Um. Also. Why do lobsters have claws?

    (You turn up the radio for 34 miles.)
    """
  speech = """
    Winnie: Sit down, Grandma. I'm going to explain the whole universe.

    [mile 36] In the beginning, the lobster is red, and even grown-ups don't
      know why.
    [mile 38] Now, the lobster is so big, and even grown-ups don't know why.
    [mile 40] Meanwhile, there is a giant lobster, and even grown-ups don't know
      why.

    Winnie: And that's everything. The end.
    Grandma: Seventy-one years, and nobody ever told me.
    """
  expect_ride("I don't really know\nHonestly I have no idea\nI'm not sure why\n", road, speech)
}

test "not knowing is dropped before a reason" with scenarios {
  road = """

    -- LOBSTER 38 MILES --
    Winnie: Huh. Why do people like lobsters?
    (You watch the road. You can feel her waiting.)

    -- LOBSTER 36 MILES --
    Winnie: Okay, but WHY do people like lobsters?

    (You turn up the radio for 36 miles.)
    """
  speech = """
    Winnie: Sit down, Grandma. I'm going to explain the whole universe.

    [mile 40] In the beginning, people like lobsters, and THAT, Grandma, is why
      there is a giant lobster.

    Grandma: My goodness. I had no idea.
    (Winnie climbs down, and takes your hand, and thinks.)
    Winnie: But why do people like lobsters?
    (It is forty miles home.)
    """
  expect_ride("I don't know. Maybe people like lobsters.\n\n", road, speech)
}

test "not knowing is dropped on either side of a reason" with scenarios {
  road = """

    -- LOBSTER 38 MILES --
    Winnie: Huh. Why did the town want money?

    -- LOBSTER 36 MILES --
    Winnie: Okay, but WHY is the town poor?
    (You watch the road. You can feel her waiting.)

    -- LOBSTER 34 MILES --
    (A cow watches you go by.)
    Winnie: COW! You said the town is poor. What about that cow? Is that cow poor?

    (You turn up the radio for 34 miles.)
    """
  speech = """
    Winnie: Sit down, Grandma. I'm going to explain the whole universe.

    [mile 38] In the beginning, the town is poor, so the town wanted money.
    [mile 40] And THAT, Grandma, is why there is a giant lobster.

    Grandma: My goodness. I had no idea.
    (Winnie climbs down, and takes your hand, and thinks.)
    Winnie: But why is the town poor?
    (It is forty miles home.)
    """
  expect_ride(
    "No idea, perhaps the town wanted money\nThe town is poor but I'm not sure why\n\n",
    road,
    speech,
  )
}

test "the last way to close a question counts" with scenarios {
  road = """
    Winnie: But you're a GROWN-UP.

    -- LOBSTER 38 MILES --
    Winnie: I have a new question. Why is the lobster so big?
    Winnie: Okay. I'm making her a list.

    -- LOBSTER 36 MILES --
    Winnie: Hey. Why is the lobster red?
    Winnie: But you're a GROWN-UP.

    -- LOBSTER 34 MILES --
    Winnie: Um. Also. Why do lobsters have claws?
    Winnie: But you're a GROWN-UP.

    -- LOBSTER 32 MILES --
    Winnie: I have a new question. Why does Grandma live so far away?

    (You turn up the radio for 32 miles.)
    """
  speech = """
    Winnie: Sit down, Grandma. I'm going to explain the whole universe.

    [mile 34] In the beginning, lobsters have claws, and even grown-ups don't
      know why.
    [mile 36] Now, the lobster is red, and even grown-ups don't know why.
    [mile 38] Meanwhile, the lobster is so big, and YOU'RE supposed to know why.
    [mile 40] Also, there is a giant lobster, and even grown-ups don't know why.

    Winnie: And that's everything. The end.
    Grandma: Seventy-one years, and nobody ever told me.
    """
  expect_ride(
    "I don't know why they built it\nI don't know. Ask Grandma.\nI have no clue\nI don't remember\n",
    road,
    speech,
  )
}

test "not knowing closes the claim before its because" with scenarios {
  road = """

    -- LOBSTER 38 MILES --
    Winnie: I have a new question. Why is the lobster so big?
    (You watch the road. You can feel her waiting.)

    -- LOBSTER 36 MILES --
    Winnie: Hey. Why is the lobster so big?

    (You turn up the radio for 36 miles.)
    """
  speech = """
    Winnie: Sit down, Grandma. I'm going to explain the whole universe.

    [mile 40] In the beginning, people like lobsters, and even grown-ups don't
      know why.
    [mile 40] And THAT, Grandma, is why there is a giant lobster.

    Winnie: And that's everything. The end.
    Grandma: Seventy-one years, and nobody ever told me.
    """
  expect_ride("people like lobsters because I don't know\n\n", road, speech)
}

test "asides neither become reasons nor swallow them" with scenarios {
  road = """

    -- LOBSTER 38 MILES --
    Winnie: Huh. Why do people like lobsters?

    -- LOBSTER 36 MILES --
    Winnie: Okay, but WHY are lobsters tasty?

    -- LOBSTER 34 MILES --
    (A cow watches you go by.)
    Winnie: COW! You said lobsters are tasty. What about that cow? Is that cow
      tasty?

    (You turn up the radio for 34 miles.)
    """
  speech = """
    Winnie: Sit down, Grandma. I'm going to explain the whole universe.

    [mile 36] In the beginning, butter is good, so lobsters are tasty.
    [mile 38] And so people like lobsters.
    [mile 40] And THAT, Grandma, is why there is a giant lobster.

    Grandma: My goodness. I had no idea.
    (Winnie climbs down, and takes your hand, and thinks.)
    Winnie: But why is butter good?
    (It is forty miles home.)
    """
  expect_ride(
    "I don't know why they built it, but people like lobsters\nLobsters are tasty, though I don't know why\nButter is good. Ask Grandma.\n",
    road,
    speech,
  )
}

// --- Causes that are ruled out ---

test "ruling out a cause takes nothing back" with scenarios {
  road = """

    -- LOBSTER 38 MILES --
    Winnie: Huh. Why is the town poor?
    Winnie: That's not a because.
    Winnie: Why is the town poor?

    -- LOBSTER 36 MILES --
    Winnie: Okay, but WHY did the factory close?

    (You turn up the radio for 36 miles.)
    """
  speech = """
    Winnie: Sit down, Grandma. I'm going to explain the whole universe.

    [mile 38] In the beginning, the factory closed, so the town is poor.
    [mile 40] And THAT, Grandma, is why there is a giant lobster.

    Grandma: My goodness. I had no idea.
    (Winnie climbs down, and takes your hand, and thinks.)
    Winnie: But why did the factory close?
    (It is forty miles home.)
    """
  expect_ride(
    "the town is poor\nThat's not because the fish left\nIt's not because the fish left, it's because the factory closed\n",
    road,
    speech,
  )
}

test "I don't think it's because rules a cause out, and so does or because" with scenarios {
  input = """
    the town is poor
    I don't think it's because people are lazy
    It's not because people are lazy, or because the mayor is bad
    I don't think it's because people are lazy. The fish left

    """
  road = """

    -- LOBSTER 38 MILES --
    Winnie: Huh. Why is the town poor?
    Winnie: That's not a because.
    Winnie: Why is the town poor?
    Winnie: That's not a because.
    Winnie: Why is the town poor?

    -- LOBSTER 36 MILES --
    Winnie: Okay, but WHY did the fish leave?

    (You turn up the radio for 36 miles.)
    """
  speech = """
    Winnie: Sit down, Grandma. I'm going to explain the whole universe.

    [mile 38] In the beginning, the fish left, so the town is poor.
    [mile 40] And THAT, Grandma, is why there is a giant lobster.

    Grandma: My goodness. I had no idea.
    (Winnie climbs down, and takes your hand, and thinks.)
    Winnie: But why did the fish leave?
    (It is forty miles home.)
    """
  expect_ride(input, road, speech)
}

test "a cause that I don't believe in is no reason for my no" with scenarios {
  road = """

    -- LOBSTER 38 MILES --
    Winnie: Huh. Why are red things lucky?
    Winnie: But you're a GROWN-UP.

    -- LOBSTER 36 MILES --
    Winnie: Hey. Why is the lobster so big?
    (You watch the road. You can feel her waiting.)

    -- LOBSTER 34 MILES --
    (A red truck roars past.)
    Winnie: TRUCK! You said red things are lucky. And that truck is red. So is
      that truck lucky?
    Winnie: But you SAID red things are lucky. You can take it back, you know.

    -- LOBSTER 32 MILES --
    Winnie: But why isn't that truck lucky?

    (You turn up the radio for 32 miles.)
    """
  speech = """
    Winnie: Sit down, Grandma. I'm going to explain the whole universe.

    [mile 38] In the beginning, red things are lucky, and even grown-ups don't
      know why.
    [mile 34] But that truck isn't lucky. I asked.
    [mile 40] Meanwhile, red things are lucky, and THAT, Grandma, is why there
      is a giant lobster.

    Grandma: My goodness. I had no idea.
    (Winnie climbs down, and takes your hand, and thinks.)
    Winnie: But why isn't that truck lucky?
    (It is forty miles home.)
    """
  expect_ride(
    "red things are lucky\nI don't know\n\nNo, I don't think it's because it's red\n",
    road,
    speech,
  )
}

test "after a stock no, it isn't because gives a reason" with scenarios {
  road = """

    -- LOBSTER 38 MILES --
    Winnie: Huh. Why are red things lucky?
    Winnie: But you're a GROWN-UP.

    -- LOBSTER 36 MILES --
    Winnie: Hey. Why is the lobster so big?
    (You watch the road. You can feel her waiting.)

    -- LOBSTER 34 MILES --
    (A red truck roars past.)
    Winnie: TRUCK! You said red things are lucky. And that truck is red. So is
      that truck lucky?
    Winnie: Is that a yes or a no?
    Winnie: Is that truck lucky?
    Winnie: But you SAID red things are lucky. You can take it back, you know.

    -- LOBSTER 32 MILES --
    Winnie: But why is that truck old?

    (You turn up the radio for 32 miles.)
    """
  speech = """
    Winnie: Sit down, Grandma. I'm going to explain the whole universe.

    [mile 38] In the beginning, red things are lucky, and even grown-ups don't
      know why.
    [mile 34] But that truck isn't lucky. I asked.
    [mile 34] That's because that truck is old.
    [mile 40] Also, red things are lucky, and THAT, Grandma, is why there is a
      giant lobster.

    Grandma: My goodness. I had no idea.
    (Winnie climbs down, and takes your hand, and thinks.)
    Winnie: But why is that truck old?
    (It is forty miles home.)
    """
  expect_ride(
    "red things are lucky\nI don't know\n\nnot because it's red\nno it isn't because it's old\n",
    road,
    speech,
  )
}

// --- Results, and her question said again ---

test "a reason that ends with her question after a so is no circle" with scenarios {
  road = """

    -- LOBSTER 38 MILES --
    Winnie: Huh. Why can't cows fly?

    -- LOBSTER 36 MILES --
    Winnie: Okay, but WHY are cows heavy?

    (You turn up the radio for 36 miles.)
    """
  speech = """
    Winnie: Sit down, Grandma. I'm going to explain the whole universe.

    [mile 38] In the beginning, cows are heavy, so cows can't fly.
    [mile 40] And THAT, Grandma, is why there is a giant lobster.

    Grandma: My goodness. I had no idea.
    (Winnie climbs down, and takes your hand, and thinks.)
    Winnie: But why are cows heavy?
    (It is forty miles home.)
    """
  expect_ride("cows can't fly\nThey are heavy so they can't fly\n", road, speech)
}

test "an opening because that ends with her question is no circle" with scenarios {
  road = """

    -- LOBSTER 38 MILES --
    Winnie: Huh. Why is the town poor?

    -- LOBSTER 36 MILES --
    Winnie: Okay, but WHY did the fish leave?

    (You turn up the radio for 36 miles.)
    """
  speech = """
    Winnie: Sit down, Grandma. I'm going to explain the whole universe.

    [mile 38] In the beginning, the fish left, so the town is poor.
    [mile 40] And THAT, Grandma, is why there is a giant lobster.

    Grandma: My goodness. I had no idea.
    (Winnie climbs down, and takes your hand, and thinks.)
    Winnie: But why did the fish leave?
    (It is forty miles home.)
    """
  expect_ride("the town is poor\nBecause the fish left, the town is poor\n", road, speech)
}

test "a reason can open with her question" with scenarios {
  road = """

    -- LOBSTER 38 MILES --
    Winnie: Huh. Why is the town poor?

    -- LOBSTER 36 MILES --
    Winnie: Okay, but WHY did the fish leave?

    -- LOBSTER 34 MILES --
    (A cow watches you go by.)
    Winnie: COW! You said the water is warm. What about that cow? Is that cow
      warm?

    (You turn up the radio for 34 miles.)
    """
  speech = """
    Winnie: Sit down, Grandma. I'm going to explain the whole universe.

    [mile 36] In the beginning, the water is warm, so the fish left.
    [mile 38] And so the town is poor.
    [mile 40] And THAT, Grandma, is why there is a giant lobster.

    Grandma: My goodness. I had no idea.
    (Winnie climbs down, and takes your hand, and thinks.)
    Winnie: But why is the water warm?
    (It is forty miles home.)
    """
  expect_ride(
    "the town is poor\nIt's poor. The fish left.\nThey left since the water is warm\n",
    road,
    speech,
  )
}

test "a plain so that leads to can't gives a result" with scenarios {
  road = """

    -- LOBSTER 38 MILES --
    Winnie: Huh. Why is the town poor?

    -- LOBSTER 36 MILES --
    Winnie: Okay, but WHY did the fish leave?

    (You turn up the radio for 36 miles.)
    """
  speech = """
    Winnie: Sit down, Grandma. I'm going to explain the whole universe.

    [mile 38] In the beginning, the fish left, so people can't work.
    [mile 38] And so the town is poor.
    [mile 40] And THAT, Grandma, is why there is a giant lobster.

    Grandma: My goodness. I had no idea.
    (Winnie climbs down, and takes your hand, and thinks.)
    Winnie: But why did the fish leave?
    (It is forty miles home.)
    """
  expect_ride("the town is poor\nThe fish left so people can't work\n", road, speech)
}

test "her question's result is no answer, and it can follow an and now" with scenarios {
  road = """

    -- LOBSTER 38 MILES --
    Winnie: Huh. Why is the town poor?
    Winnie: That's not a because.
    Winnie: Why is the town poor?

    -- LOBSTER 36 MILES --
    Winnie: Okay, but WHY did the fish leave?

    (You turn up the radio for 36 miles.)
    """
  speech = """
    Winnie: Sit down, Grandma. I'm going to explain the whole universe.

    [mile 38] In the beginning, the fish left, so the town is poor.
    [mile 40] And THAT, Grandma, is why there is a giant lobster.

    Grandma: My goodness. I had no idea.
    (Winnie climbs down, and takes your hand, and thinks.)
    Winnie: But why did the fish leave?
    (It is forty miles home.)
    """
  expect_ride(
    "the town is poor\nThe town is poor, so people moved\nThe fish left, and now the town is poor\n",
    road,
    speech,
  )
}

test "therefore, that's why and which is why lead to a result" with scenarios {
  road = """

    -- LOBSTER 38 MILES --
    Winnie: Huh. Why did the fish leave?

    -- LOBSTER 36 MILES --
    Winnie: Okay, but WHY is the water warm?

    -- LOBSTER 34 MILES --
    (A cow watches you go by.)
    Winnie: COW! You said the sun is hot. What about that cow? Is that cow hot?

    (You turn up the radio for 34 miles.)
    """
  speech = """
    Winnie: Sit down, Grandma. I'm going to explain the whole universe.

    [mile 36] In the beginning, the sun is hot, so the water is warm.
    [mile 38] And so the fish left.
    [mile 40] Which is why the town is poor.
    [mile 40] And THAT, Grandma, is why there is a giant lobster.

    Grandma: My goodness. I had no idea.
    (Winnie climbs down, and takes your hand, and thinks.)
    Winnie: But why is the sun hot?
    (It is forty miles home.)
    """
  expect_ride(
    "The fish left, therefore the town is poor\nThe water is warm. That's why the fish left\nThe sun is hot, which is why the water is warm\n",
    road,
    speech,
  )
}

test "a so after her question and a period leads to a result, if it has a can't" with scenarios {
  road = """

    -- LOBSTER 38 MILES --
    Winnie: Huh. Why are cows heavy?
    Winnie: That's not a because.
    Winnie: Why are cows heavy?

    -- LOBSTER 36 MILES --
    Winnie: Okay, but WHY do cows eat grass?

    (You turn up the radio for 36 miles.)
    """
  speech = """
    Winnie: Sit down, Grandma. I'm going to explain the whole universe.

    [mile 38] In the beginning, cows eat grass, so cows are heavy.
    [mile 40] And THAT, Grandma, is why there is a giant lobster.

    Grandma: My goodness. I had no idea.
    (Winnie climbs down, and takes your hand, and thinks.)
    Winnie: But why do cows eat grass?
    (It is forty miles home.)
    """
  expect_ride("cows are heavy\nCows are heavy. So they can't fly\nthey eat grass\n", road, speech)
}

// --- Pronouns ---

test "they built the lobster, and not the town" with scenarios {
  road = """

    -- LOBSTER 38 MILES --
    Winnie: Huh. Why did the town want tourists?

    (You turn up the radio for 38 miles.)
    """
  speech = """
    Winnie: Sit down, Grandma. I'm going to explain the whole universe.

    [mile 40] In the beginning, the town wanted tourists, so they built the
      giant lobster.
    [mile 40] And THAT, Grandma, is why there is a giant lobster.

    Grandma: My goodness. I had no idea.
    (Winnie climbs down, and takes your hand, and thinks.)
    Winnie: But why did the town want tourists?
    (It is forty miles home.)
    """
  expect_ride("The town wanted tourists, so they built it\n", road, speech)
}

test "its points where it would" with scenarios {
  road = """

    -- LOBSTER 38 MILES --
    Winnie: Huh. Why do people like the lobster?

    -- LOBSTER 36 MILES --
    Winnie: Okay, but WHY are the lobster's claws big?

    (You turn up the radio for 36 miles.)
    """
  speech = """
    Winnie: Sit down, Grandma. I'm going to explain the whole universe.

    [mile 38] In the beginning, the lobster's claws are big, so people like the
      lobster.
    [mile 40] And THAT, Grandma, is why there is a giant lobster.

    Grandma: My goodness. I had no idea.
    (Winnie climbs down, and takes your hand, and thinks.)
    Winnie: But why are the lobster's claws big?
    (It is forty miles home.)
    """
  expect_ride("people like the lobster\nIts claws are big\n", road, speech)
}

test "his stays where he would, and the mine is no mine of mine" with scenarios {
  road = """

    -- LOBSTER 38 MILES --
    Winnie: Huh. Why do people love the mayor?

    -- LOBSTER 36 MILES --
    Winnie: Okay, but WHY are his jokes funny?

    (You turn up the radio for 36 miles.)
    """
  speech = """
    Winnie: Sit down, Grandma. I'm going to explain the whole universe.

    [mile 38] In the beginning, his jokes are funny, so people love the mayor.
    [mile 40] Now, the mine closed, and THAT, Grandma, is why there is a giant
      lobster.
    [mile 40] That's ALSO because people love the mayor.

    Grandma: My goodness. I had no idea.
    (Winnie climbs down, and takes your hand, and thinks.)
    Winnie: But why are his jokes funny?
    (It is forty miles home.)
    """
  expect_ride("the mine closed and people love the mayor\nHis jokes are funny\n", road, speech)
}

// --- Titles, hedges, tags and second verbs ---

test "a title doesn't cut a sentence in two" with scenarios {
  road = """

    -- LOBSTER 38 MILES --
    Winnie: Huh. Why did Mr. Brown build the giant lobster?

    (You turn up the radio for 38 miles.)
    """
  speech = """
    Winnie: Sit down, Grandma. I'm going to explain the whole universe.

    [mile 40] In the beginning, Mr. Brown built the giant lobster, and THAT,
      Grandma, is why there is a giant lobster.

    Grandma: My goodness. I had no idea.
    (Winnie climbs down, and takes your hand, and thinks.)
    Winnie: But why did Mr. Brown build the giant lobster?
    (It is forty miles home.)
    """
  expect_ride("Mr. Brown built it\n", road, speech)
}

test "a title at the end of her sentence has one period" with scenarios {
  with_game(() => {
    ride = run_command("", input: "people shop on Main St.\nit is cheap\n")
    expect ride.stdout.contains("Main St.\n") and not ride.stdout.contains("St..")
  })
}

test "a hedge doesn't make an old reason new" with scenarios {
  road = """

    -- LOBSTER 38 MILES --
    Winnie: Huh. Why is the town poor?
    Winnie: Just because. Okay. I'm going to use that at bedtime.

    -- LOBSTER 36 MILES --
    Winnie: Hey. Why is the lobster so big?

    -- LOBSTER 34 MILES --
    (A cow watches you go by.)
    Winnie: COW! You said people like lobsters. What about that cow? Does that
      cow like lobsters?
    Winnie: We should have stopped and asked.

    -- LOBSTER 32 MILES --
    Winnie: But why do people like lobsters?
    (You watch the road. You can feel her waiting.)

    -- LOBSTER 30 MILES --
    Winnie: Why do people like lobsters?

    (You turn up the radio for 30 miles.)
    """
  speech = """
    Winnie: Sit down, Grandma. I'm going to explain the whole universe.

    [mile 38] In the beginning, the town is poor, just because.
    [mile 36] Now, people like lobsters, so the lobster is so big.
    [mile 36] That's ALSO because the town is poor.
    [mile 40] Also, the town is poor, and THAT, Grandma, is why there is a giant
      lobster.

    Grandma: My goodness. I had no idea.
    (Winnie climbs down, and takes your hand, and thinks.)
    Winnie: But why do people like lobsters?
    (It is forty miles home.)
    """
  expect_ride(
    "the town is poor\njust because\nPeople like lobsters. Maybe the town is poor.\nmaybe\n\n",
    road,
    speech,
  )
}

test "a tag adds nothing to a claim, a short answer or a no" with scenarios {
  input = """
    Red things are lucky, aren't they?
    They just are, right?

    No, it's old, isn't it?
    The wheels squeak, you see

    """
  road = """

    -- LOBSTER 38 MILES --
    Winnie: Huh. Why are red things lucky?
    Winnie: Just because. Okay. I'm going to use that at bedtime.

    -- LOBSTER 36 MILES --
    Winnie: Hey. Why is the lobster so big?
    (You watch the road. You can feel her waiting.)

    -- LOBSTER 34 MILES --
    (A red truck roars past.)
    Winnie: TRUCK! You said red things are lucky. And that truck is red. So is
      that truck lucky?
    Winnie: But you SAID red things are lucky. You can take it back, you know.

    -- LOBSTER 32 MILES --
    Winnie: But why is that truck old?

    -- LOBSTER 30 MILES --
    Winnie: Why do the wheels squeak?

    (You turn up the radio for 30 miles.)
    """
  speech = """
    Winnie: Sit down, Grandma. I'm going to explain the whole universe.

    [mile 38] In the beginning, red things are lucky, just because.
    [mile 32] Now, the wheels squeak, so that truck is old.
    [mile 34] Meanwhile, red things are lucky, but that truck isn't lucky. I
      asked.
    [mile 34] That's because that truck is old.
    [mile 40] Now, red things are lucky, and THAT, Grandma, is why there is a
      giant lobster.

    Grandma: My goodness. I had no idea.
    (Winnie climbs down, and takes your hand, and thinks.)
    Winnie: But why do the wheels squeak?
    (It is forty miles home.)
    """
  expect_ride(input, road, speech)
}

test "a verb after and stays with the verb that it may go with" with scenarios {
  road = """

    -- LOBSTER 38 MILES --
    Winnie: Huh. Why do signs make tourists stop and buy food?

    -- LOBSTER 36 MILES --
    Winnie: Okay, but WHY do people hate foxes that come and eat chickens?

    (You turn up the radio for 36 miles.)
    """
  speech = """
    Winnie: Sit down, Grandma. I'm going to explain the whole universe.

    [mile 38] In the beginning, people hate foxes that come and eat chickens, so
      signs make tourists stop and buy food.
    [mile 40] And THAT, Grandma, is why there is a giant lobster.

    Grandma: My goodness. I had no idea.
    (Winnie climbs down, and takes your hand, and thinks.)
    Winnie: But why do people hate foxes that come and eat chickens?
    (It is forty miles home.)
    """
  expect_ride(
    "signs make tourists stop and buy food\npeople hate foxes that come and eat chickens\n",
    road,
    speech,
  )
}
