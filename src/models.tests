import server/scenarios
import ./office { staff, with_server }

test "a model's yield can be corrected, but not its colorant" with scenarios {
  with_server(() => {
    expect staff().put("/models/K1", `{"colorant":"black","rated_pages":100}`).status() == 200
    expect staff().put("/models/K1", `{"colorant":"black","rated_pages":1000}`).status() == 200
    expect staff().put("/models/K1", `{"colorant":"cyan","rated_pages":1000}`).status() == 409
    expect staff().put("/models/K1", `{"colorant":"black","rated_pages":0}`).status() == 400
    expect staff().get("/models").json_at("items")
      == `[{"id":"K1","colorant":"black","rated_pages":1000}]`
  })
}
