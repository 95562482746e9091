import codec
import json
import sha256

// Their lamps are traced as the photographer's are, so a change to tracing could change them.
test "each example is the plan that it has always been" {
  digests = Example.all.map(example => codec.hex(sha256.sha256(json.encode(example.plan()))[..8]))
  expect digests == ["380fabf8c0221250", "d885ce16c6bed742", "50a05296b7bae74c", "6b1885dfae438c3f"]
}
