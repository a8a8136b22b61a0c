// A worker's four connections, and which one a fifth replaces.
import server/scenarios { close, set_disk_fault, wait, write_bytes }
import ./maps { churn_blocks, set_up_elm_and_oak, set_up_sample }
import ./steps {
  expect_can_show, expect_goodbye, expect_last_reply, Person, receive, send, send_at_once,
  sign_in_ann, sign_in_supervisor, token_in, watch, with_server,
}

with scenarios

test "a worker's fifth sign-in replaces their first, and nobody else's" {
  with_server(() => {
    (ann, bo) = set_up_elm_and_oak()
    expect send("bo", "AUTH {bo}") == "OK worker bo"
    for n in 1..=6 { sign_in_supervisor("s{n}") }
    sign_in_ann(ann, ["a1", "a2", "a3", "a4"])
    for connection in ["a1", "sam"] { watch(connection) }

    sign_in_ann(ann, ["a5"])
    expect_goodbye("a1")
    sign_in_ann(ann, ["a6"])
    expect_goodbye("a2")
    expect receive("sam") == ""
    expect_can_show(["a3", "a4", "a5", "a6", "bo", "sue", "s1", "s2", "s3", "s4", "s5", "s6"], 5)
  })
}

test "a connection that has ended, or that failed to sign in, replaces nothing" {
  with_server(() => {
    (ann, _) = set_up_elm_and_oak()
    sign_in_ann(ann, ["a1", "a2", "a3", "a4"])
    expect_last_reply("a3", "HELLO", "ERR unknown")
    expect_last_reply("stranger", "AUTH wrong", "ERR token")
    sign_in_ann(ann, ["a5"])
    expect_can_show(["a1", "a2", "a4", "a5"], 5)
  })
}

test "a client that hung up while its command was being saved doesn't count" {
  with_server(() => {
    (ann, _) = set_up_elm_and_oak()
    sign_in_ann(ann, ["a1", "a2", "a3", "a4"])
    set_disk_fault(:slow(300ms))
    expect write_bytes("a3", "VISIT elm 1\n", 10ms).bytes().is_empty()
    close("a3")
    sign_in_ann(ann, ["a5"])
    expect_can_show(["a1", "a2", "a4", "a5"], 6)
  })
}

test "a connection that has timed out doesn't count" {
  with_server(() => {
    (ann, _) = set_up_elm_and_oak()
    sign_in_ann(ann, ["a1", "a2", "a3", "a4"])
    for connection in ["a1", "a2"] { watch(connection) }
    expect write_bytes("a3", "SH", 1s).bytes().is_empty()
    wait(30s)
    expect_goodbye("a3", "BYE idle")
    wait(10m)
    expect_goodbye("a4", "BYE idle")
    sign_in_ann(ann, ["a5", "a6"])
    expect_can_show(["a1", "a2", "a5", "a6"], 5)
  })
}

test "a line that's finished after its connection was replaced isn't run" {
  with_server(() => {
    (ann, _) = set_up_elm_and_oak()
    sign_in_ann(ann, ["a1", "a2", "a3", "a4"])
    expect write_bytes("a1", "VISIT elm 1", 1s).bytes().is_empty()
    sign_in_ann(ann, ["a5"])

    // A scene can't write to a connection that it has seen closed, so the BYE is read afterward.
    expect_last_reply("a1", "", "BYE replaced")
    expect send("a5", "VISIT elm 1") == "OK"
    expect send("a5", "SHOW").ends_with("\nblock elm ann ann 4 2-20 oak\nsync 6\nOK")
  })
}

test "a new token has four connections of its own, even once its worker is leaving" {
  with_server(() => {
    (old_token, _) = set_up_elm_and_oak()
    old_phones = ["a1", "a2", "a3", "a4"]
    sign_in_ann(old_token, old_phones)
    for connection in old_phones { watch(connection) }
    new_token = token_in(send("sue", "TOKEN ann"))
    for connection in old_phones { expect_goodbye(connection, "BYE token") }

    sign_in_ann(new_token, ["a5", "a6", "a7", "a8"])
    expect_can_show(["a5", "a6", "a7", "a8"], 6)
    expect send("sue", "DISMISS ann") == "OK"
    sign_in_ann(new_token, ["a9"])
    expect_goodbye("a5")
  })
}

test "when six sign in at once, each gets in, and just four can act afterward" {
  with_server(() => {
    (ann, _) = set_up_elm_and_oak()
    sign_in_ann(ann, ["a1"])
    request = "AUTH {ann}"
    phones = ["a2", "a3", "a4", "a5", "a6", "a7"]
    var still_open = 0
    for at, reply in send_at_once(phones.map(phone => (phone, request[..]))) {
      if "{reply}\n{receive(phones[at])}".trim_end() == "OK worker ann\nBYE replaced" { continue }
      expect reply == "OK worker ann"
      expect_can_show([phones[at]], 5)
      still_open += 1
    }

    expect still_open == 4
    expect_goodbye("a1")
  })
}

test "a connection that's replaced amid its visits has a reply to each that was made" {
  with_server(() => {
    (ann, _) = set_up_elm_and_oak()
    sign_in_ann(ann, ["a1", "a2", "a3", "a4"])
    set_disk_fault(:slow(200ms))
    visits = List.filled_by(20, n => "VISIT elm {n + 1}\n").join("")
    expect write_bytes("a1", visits, 300ms).bytes().is_empty()
    sign_in_ann(ann, ["a5"])
    last_words = write_bytes("a1", "", 5s)
    set_disk_fault(:ok)
    wait(10s)

    made = last_words.bytes().utf8_lossy().count("OK\n")
    expect 0 < made < 5
    expect last_words.bytes().utf8_lossy() == "{"OK\n".repeat(made)}BYE replaced\n"
    expect last_words.is_closed()
    expect_can_show(["a5"], 5 + made)
  })
}

test "a replaced connection doesn't wait for a slow disk, and its command is still whole" {
  with_server(() => {
    (ann, _) = set_up_elm_and_oak()
    sign_in_ann(ann, ["a1", "a2", "a3", "a4"])
    set_disk_fault(:slow(each(4s, 20s)))
    expect write_bytes("a1", "VISIT elm 1\nVISIT elm 2\n", 300ms).bytes().is_empty()
    sign_in_ann(ann, ["a5"])
    wait(3.5s)
    expect_goodbye("a1")

    set_disk_fault(:ok)
    wait(1m)
    expect send("a5", "VISIT elm 2") == "OK"
    expect send("a5", "SHOW").ends_with("\nblock elm ann ann 4 3-20 oak\nsync 7\nOK")
  })
}

test "a replaced connection that has stopped reading is closed within five seconds" {
  with_server(() => {
    token = set_up_sample("MOVE pool ann a1")["ann"]
    watch("ann")
    churn_blocks(2_000)
    sign_in_ann(token, ["a2", "a3", "a4", "a5"])

    // If it reads again in time, it gets the rest. A server that was still waiting would send that.
    is_in_time = each(true, false)
    wait(if is_in_time { 1s } else { 4.8s })
    rest = write_bytes("ann", "", 1s)
    expect rest.bytes().ends_with("\nBYE replaced\n") == is_in_time
    expect rest.is_closed()
  })
}

type Habit = silent | watching | midline
type Ending = hang_up | unknown_line | long_line

// A number picks one of the connections that are open.
type PhoneStep =
  | sign_in(Person, Habit)
  | sign_in_thrice(Person, Habit)
  | fail_sign_in(Person)
  | show(u8)
  | end(u8, Ending)
  | replace_anns_token
  | dismiss_ann

type PhoneSteps = List<PhoneStep> where it.size <= 12

data Phone { name: Text, person: Person, habit: Habit }

// A plain model of who is connected. `open` is in the order of signing in.
data Phones { tokens: Map<Person, Text>, open: List<Phone> = [], sign_ins: Int = 0 }

fn Phone.expect_can_show(self) {
  expect send(@name, if @habit is :midline { "OW" } else { "SHOW" }).ends_with("\nOK")
}

fn Phone.begin_line(self) {
  if @habit is :midline { expect write_bytes(@name, "SH", 10ms).bytes().is_empty() }
}

fn Phones.sign_in(edit self, person: Person, habit: Habit) {
  @sign_ins += 1
  phone = Phone { name: "phone {@sign_ins}", person, habit }
  role = if person is :sue { "supervisor" } else { "worker" }
  expect send(phone.name, "AUTH {@tokens[person]}") == "OK {role} {person.name}"

  theirs = @open.filter(each => each.person == person)
  if person is not :sue and theirs.size == 4 {
    expect_goodbye(theirs[0].name)
    @open.retain(each => each != theirs[0])
  }

  if habit is :watching { watch(phone.name) }
  phone.begin_line()
  @open.push(phone)
}

fn Phones.read_news(self) {
  for phone in @open {
    if phone.habit is :watching { expect not receive(phone.name).contains("BYE") }
  }
}

fn Phones.step(edit self, step: PhoneStep) {
  match step {
    :sign_in(person, habit) => @sign_in(person, habit)
    :sign_in_thrice(person, habit) => for _ in 0..3 { @sign_in(person, habit) }
    :fail_sign_in(person) => expect_last_reply("stranger", "AUTH {@tokens[person]}0", "ERR token")
    :show(_) | :end(_, _) if @open.is_empty() => {}
    :show(pick) => {
      phone = @open[pick % @open.size]
      phone.expect_can_show()
      phone.begin_line()
    }
    :end(pick, ending) => {
      phone = @open.remove(pick % @open.size)
      match ending {
        :hang_up => close(phone.name)
        :unknown_line => expect_last_reply(phone.name, "HELLO", "ERR unknown")
        :long_line => expect_last_reply(phone.name, "a".repeat(65 << 10), "BYE too_long")
      }
    }
    :replace_anns_token => {
      @tokens[:ann] = token_in(send("sue", "TOKEN ann"))
      @open.retain(phone => phone.person is not :ann)
      @read_news()
    }
    :dismiss_ann => {
      expect send("sue", "DISMISS ann") == "OK"
      @read_news()
    }
  }
}

test "the only connection that a sign-in closes is the first of that worker's other four" (
  steps: PhoneSteps,
) {
  set_time_limit(120s)
  with_server(() => {
    (ann, bo) = set_up_elm_and_oak()
    var phones = Phones { tokens: Map.of_pairs([(Person.ann, ann), (Person.bo, bo)]) }
    phones.tokens[:sue] = "token-of-supervisor-sue"

    // Everyone starts just short of a worker's limit, and goes past it at the end.
    for person in Person.all {
      for habit in Habit.all { phones.sign_in(person, habit) }
    }

    for step in steps { phones.step(step) }
    for person in Person.all { phones.step(:sign_in_thrice(person, :silent)) }

    wait(6s)
    for phone in phones.open {
      expect write_bytes(phone.name, "", 10ms).bytes().is_empty()
      phone.expect_can_show()
    }
  })
}
