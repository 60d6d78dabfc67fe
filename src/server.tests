fn endpoint(address: Str, port: u16) -> addr.Endpoint {
  addr.Endpoint { address: addr.parse(address) else panic("that's an address"), port }
}

test "a token depends on the secret, the address and the port" {
  secret: Secret = [1; 16]
  token = token_for(secret, endpoint("10.0.0.1", 5000))
  expect token_for([2; 16], endpoint("10.0.0.1", 5000)) != token
  expect token_for(secret, endpoint("10.0.0.2", 5000)) != token
  expect token_for(secret, endpoint("10.0.0.1", 5001)) != token
}
