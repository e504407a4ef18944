// Lemmas about padding a datagram.
part of protocol

// Padding makes room for a reply, and doesn't change it, so it can't raise the size to pad to.
pub proof fn padding_only_makes_room(tariff: Tariff, datagram: [u8], padded: [u8]) {
  require padded.starts_with(datagram)
  require every at in datagram.size..padded.size { padded[at] == ' ' }
  claim if reply_to(tariff, padded) returns some(reply) and reply.size <= 3 * datagram.size {
    if reply_to(tariff, datagram) returns unpadded_reply { unpadded_reply == reply }
  }

  prove padded.trim_end_chars(" ") == datagram.trim_end_chars(" ")
}
