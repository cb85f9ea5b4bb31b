import ./dialogue { kelp, send, session_with }
import ./model { Model, Script }
import ./session { Session }

test "a session that's restored at any point goes on as if it had never stopped" (script: Script) {
  var plain = Model { shelf: script.shelf }, unbroken = Session(), history = List<Item>()
  for step in script.steps() {
    request = plain.take_step(step).request
    var from_history = Session.resume(restore(history))
    var from_whole = Session.resume(restore(of_thesis(unbroken.thesis)))
    expect from_history == unbroken and from_whole == unbroken

    reply = send(edit unbroken, request)
    expect send(edit from_history, request) == reply and send(edit from_whole, request) == reply
    if not reply.starts_with("ERR") {
      (line, text) = request.cut('\n')
      history.append(of_request(protocol.parse(line, text else ""), unbroken.thesis))
    }
  }

  expect restore(history) == unbroken.thesis
}

test "a source and a chapter are restored as they were typed" {
  var session = session_with([kelp, "odd|  Mu\u{308}ller ,J.-P.;Lee|0019|  Ice  |"])
  _ = send(edit session, "CHAPTER 0\n\u{feff}e\u{301} \r\n.\n\u{0}\\[@a] [@ Smith\n| p.  4]\r\n")
  expect restore(of_thesis(session.thesis)) == session.thesis
}
