import json
import test_tabs { open_tab }
import server/scenarios { anonymous, checkpoint }
import ./account { joined, mailed_code, sign_in_by_form }
import ./main { play }

test "a mailed link replaces a forgotten password, and works once" with scenarios, test_tabs {
  play(() => {
    (old_session, tab, since) = (joined("ann"), open_tab("/"), checkpoint())
    tab.click("Forgot your password?")
    tab.type("Email", "ann@example.com")
    tab.click("Send a link")
    code = mailed_code("ann", since)

    tab.visit("/reset#{code}")
    tab.type("Password", "another-password")
    tab.click("Set password")
    tab.click("Sign in with it")
    sign_in_by_form(tab, "ann", "another-password")
    expect tab.is_visible("Sign out")
    expect old_session.send(Server.account.me()) fails e and e.kind is :signed_out
    expect anonymous().send(Server.reset.set_password(code, "a-third-password")) fails _
  })
}

test "a link sets any password that's accepted, and a refusal changes nothing" (
  password: Text,
  code_suffix: Text?,
) with scenarios {
  play(() => {
    (old_session, since) = (joined("ann"), checkpoint())
    anonymous().send(Server.reset.send_link("ann@example.com"))
    code = mailed_code("ann", since)
    body =
      json.object().text("code", "{code}{code_suffix else ""}").text("password", password).finish()
    status = anonymous().post("/_calls/reset/set_password", body).status()
    expect status == 200 or status == 400
    if status == 200 {
      expect (code_suffix else "").is_blank()
      expect old_session.send(Server.account.me()) fails e and e.kind is :signed_out
      anonymous().send(Server.account.sign_in("ann@example.com", password))
    } else {
      expect old_session.send(Server.account.me()).name == "ann"
      anonymous().send(Server.reset.set_password(code, "another-password"))
    }
  })
}
