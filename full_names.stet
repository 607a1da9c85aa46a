// Reads what a type's full name says about it, which Stet has no other way to ask. Full names look
// like this:
//
//     ./plant/heads.Head              the program's, or a trusted folder's
//     plant/heads.Head                a restricted folder's
//     html/html.Tag                   one of Stet's libraries'
//     vendor/bells/bells.Bell         an added package's
//     vendor/bells/bells.Ring<int,8>  one that takes a type and a size
//     int                             built in
//     stored(…)                       a stored function

pub fn is_stored_function(full_name: Str) -> Bool { full_name.starts_with("stored(") }

// An argument that's a number is a size, and any other is a type.
pub fn takes_a_type(full_name: Str) -> Bool {
  (_path, rest) = full_name.cut('<')
  arguments = rest else return false
  arguments.trim_suffix(">").split(',').any(argument => argument.to_int() is none)
}

// A type in a subfolder of a restricted folder is named just as an added package's is, so it's
// taken for one. README.md gives that limit.
pub fn is_programs_own(full_name: Str) -> Bool {
  (path, _arguments) = full_name.cut('<')
  (folder, rest) = path.cut('/')
  module = rest else return false
  folder == "." or (not module.contains("/") and not stets_libraries.words().has(folder))
}

// A restricted folder can't pass for one of these, since Stet then names it as in `html-folder`.
// A library that's missing here has its closed records refused, and so can't hide a change.
const stets_libraries = """
  std server
  accuracy aead archive big bitset brotli brotli_write bzip2 cache casing chain chance charset
  chunks clean client connect_rpc csv cursor curves der diff disk_model ecdh ecdsa_vectors extra
  fields file_type filters fips fips202 floor frames gif glob graph gzip h1 h2 hashes html
  http_call http_digest icons idle_list image items jpeg jwt jwt_sign keeper keyfile lanes lemmas
  lz4 lz77 maps markdown math media_type mldsa mlkem multipart mysql number_theory numerals oauth
  objfile opc otlp packparts passwords paths pg pgwire pixels png printf proto random ranges real
  regex resize rfc6979 rfc7748 rfc8017 rfc8032 rsa scalars scan scram shlex signers smtp socks
  sorted sqlite sqlparse tar toml totp tree_format tunnel tzdata unicode url verify webp ws x509
  xlsx xml xxh xz yaml zip zone zstd
  """
