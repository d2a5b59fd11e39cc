// Why a hole is refused, in words for its user.
pub data BadInput { message: Text }
