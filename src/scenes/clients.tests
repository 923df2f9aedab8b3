// Whose a client is. src/main.tests tries every route for who may use it.
import server/scenarios { anonymous }
import server/test_db
import ../main { with_server }
import ./clinic { add_awarded_client, add_caseworker, add_client, admin, issue_token }

with main

test "a client is assigned to whoever adds them" {
  with_server(() => {
    ann = add_caseworker("ann")
    expect add_client(ann) == "/clients/1"
    expect ann.post("/clients", `{"name":" "}`).status() == 400
    expect anonymous().post("/clients", `{"name":"Rosa Diaz"}`).status() == 401
    expect test_db.rows("select name, caseworker_id from client") == [["Rosa Diaz", "2"]]
  })
}

test "a caseworker sees only their own clients, until a lawyer reassigns one" {
  with_server(() => {
    (ann, bo) = (add_caseworker("ann"), add_caseworker("bo"))
    rosa = add_client(ann)
    expect ann.get(rosa).text_at("name") == "Rosa Diaz"
    expect admin().get("/clients").int_at("items.size") == 1
    expect bo.get("/clients").int_at("items.size") == 0 and bo.get(rosa).status() == 404

    expect bo.put("{rosa}/caseworker", `{"caseworker_id":3}`).status() == 403
    expect admin().put("{rosa}/caseworker", `{"caseworker_id":9}`).status() == 400
    expect admin().put("{rosa}/caseworker", `{"caseworker_id":3}`).status() == 204
    expect bo.get(rosa).status() == 200 and ann.get(rosa).status() == 404
  })
}

test "a revoked account is listed as before, and a client may be assigned to it" {
  with_server(() => {
    (ann, bo) = (add_caseworker("ann"), add_caseworker("bo"))
    (rosa, listed) = (add_awarded_client(ann), admin().get("/accounts").body)
    expect admin().delete("/accounts/3/token").status() == 204
    expect admin().get("/accounts").body == listed

    expect admin().put("{rosa}/caseworker", `{"caseworker_id":3}`).status() == 204
    expect ann.get(rosa).status() == 404 and bo.get(rosa).status() == 401
    expect issue_token("bo", 3).get(rosa).status() == 200
  })
}
